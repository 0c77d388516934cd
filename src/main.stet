// The command: reads the arguments and the worksheet, and prints the report.
import cli
import io
import system
import ./cells
import ./input
import ./percentages { Precision }
import ./report
import ./search { Limits }

// Works out a student's chances with a list of colleges, and picks the best list within a budget.
data Options {
  file: cli.File,   // a CSV file of scenarios and colleges
  budget: Text?,    // suggest a list whose fees total at most this
  max_risk: Text?,  // the highest chance of no affordable offer that the suggested list may have
  // the most colleges on the suggested list, counting free, required and sent ones
  max_colleges: Text?,
  exact: Bool,  // print every digit of each chance
}

Options is cli.Cli {
  file as "FILE",
  budget as "--budget DOLLARS",
  max_risk as "--max-risk PERCENT",
  max_colleges as "--max-colleges NUMBER"
}

const program = "college-list"

const no_list_will_do: u8 = 1
const bad_input: u8 = 2
const output_lost: u8 = 3

fn bad_option(message: Str) -> cli.Error { cli.invalid(program, system.unquoted_line(message)) }

// Returns none if no list is to be suggested.
fn Options.limits(self) -> Limits? {
  typed_budget = @budget else {
    if @max_risk is not none { fail bad_option("--max-risk needs a --budget") }
    if @max_colleges is not none { fail bad_option("--max-colleges needs a --budget") }
    return none
  }

  budget =
    cells.dollars(typed_budget) else fail bad_option("--budget has to be {cells.dollars_rule}")
  max_risk = cells.percent(@max_risk else "100")
    else fail bad_option("--max-risk has to be {cells.percent_rule}")
  typed_cap = @max_colleges else return Limits { budget, max_risk }
  max_colleges =
    cells.cap(typed_cap) else fail bad_option("--max-colleges has to be {cells.cap_rule}")
  Limits { budget, max_risk, max_colleges }
}

// Prints the message on standard error, with any control characters escaped, and returns the code.
fn complain(exit_code: u8, message: Str) -> u8 {
  io.report(exit_code, system.unquoted_line("{program}: {message}"))
}

fn main() -> u8 {
  options = cli.read<Options>(program) catch e { return cli.report(e) }
  wanted = options.limits() catch e { return cli.report(e) }
  text = io.read_text(options.file.path()) catch e { return complain(bad_input, "{e}") }
  sheet = input.parse(text) catch mistake {
    line = if mistake.line is some(number) { ", line {number}" } else { "" }
    return complain(bad_input, "{options.file.text()}{line}: {mistake.message}")
  }

  precision: Precision = if options.exact { :exact } else { :two_places }
  var output = "", exit_code: u8 = 0
  if sheet.has_statuses() { output += report.scenario_table(sheet, precision) + "\n" }
  output += report.whole_list(sheet, precision)
  if wanted is some(limits) {
    advice = search.advise(sheet, limits)
    output += "\n" + report.suggestion(sheet, limits, advice, precision)
    if advice is not :apply_to(_) { exit_code = no_list_will_do }
  }

  io.with_stdout(add => add(output)) catch e {
    return complain(output_lost, "the output is incomplete: {e.text()}")
  }

  exit_code
}
