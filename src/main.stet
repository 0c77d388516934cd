// The command: reads the arguments and the worksheet, and prints the report.
import cli
import io
import system
import ./input
import ./percentages { Precision }
import ./report

// Works out a student's chances with a list of colleges.
data Options {
  file: cli.File,  // a CSV file of scenarios and colleges
  exact: Bool,     // print every digit of each chance
}

Options is cli.Cli { file as "FILE" }

const bad_input: u8 = 2
const output_lost: u8 = 3

// Prints the message on standard error, with any control characters escaped, and returns the code.
fn complain(exit_code: u8, message: Str) -> u8 {
  io.report(exit_code, "college-list: {system.unquoted_line(message)}")
}

fn main() -> u8 {
  options = cli.read<Options>("college-list") catch e { return cli.report(e) }
  text = io.read_text(options.file.path()) catch e { return complain(bad_input, "{e}") }
  sheet = input.parse(text) catch mistake {
    line = if mistake.line is some(number) { ", line {number}" } else { "" }
    return complain(bad_input, "{options.file.text()}{line}: {mistake.message}")
  }

  precision: Precision = if options.exact { :exact } else { :two_places }
  io.with_stdout(add => add(report.whole_list(sheet, precision))) catch e {
    return complain(output_lost, "the output is incomplete: {e.text()}")
  }

  0
}
