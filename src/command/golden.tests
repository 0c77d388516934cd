// Compares whole pages with those in src/golden/. The owner supplied them, or they were checked
// against a separate calculation in fractions, so don't save new ones over them when a figure
// changes.
import server/scenarios { CommandResult, run_command, write_file }
import ../main { with_tool }

const files = embed "../golden/"

fn text_of(file_name: Str) -> Text {
  (_, contents) =
    files.first_where(((found, _)) => found == file_name) else panic("there's no such file")
  contents.utf8_lossy()
}

pub fn worksheet(name: Str) -> Text { text_of("{name}.csv") }

// A page is named for its worksheet and its options, as in free_budget-0_max-colleges-2_exact.txt.
pub fn page(name: Str, options: Str) -> Text {
  without_symbols = options.replace("$", "").replace("%", "")
  text_of("{name} {without_symbols}.txt".replace(" --", "_").replace(" ", "-"))
}

fn check_page(name: Str, options: Str, exit_code: Int) {
  with_tool(() => {
    write_file("in.csv", worksheet(name))
    expect run_command("in.csv {options}")
      == CommandResult { exit_code, stdout: page(name, options) }
  })
}

// These are too many for the model.
test "twelve colleges, whose ranks, choices and counts run to two digits" with scenarios {
  check_page("twelve", "--budget 325 --max-risk 1{each("", " --exact")}", 0)
}

test "the safest list among twelve colleges" with scenarios {
  safest = "Fir State; Hazel State; Juniper State; Katsura Institute; Larch College"

  with_tool(() => {
    write_file("in.csv", worksheet("twelve"))
    expect run_command("in.csv --budget 200 --max-risk 0.1").stdout
      .ends_with("The lowest that it gets is 0.46%, with {safest}.\n")
  })
}

test "the owner's early rounds" with scenarios {
  (name, options, exit_code) = each(
    ("two_denials", "--budget 300 --max-risk 5", 1),
    ("mixed_statuses", "--budget 430 --max-risk 10", 0),
    ("fractions", "--exact", 0),
    ("risk_at_limit", "--budget 110 --max-risk 25", 0),
    ("offer_in_hand", "--budget 100 --max-risk 0", 0),
    ("over_budget", "--budget 109.99", 1),
  )

  check_page(name, options, exit_code)
}

test "the owner's capped lists" with scenarios {
  (name, options, exit_code) = each(
    ("eight", "--budget 475 --max-risk 5 --max-colleges 4", 0),
    ("eight", "--budget 475 --max-risk 3 --max-colleges 2", 1),
    ("free", "--budget 0 --max-colleges 2 --exact", 0),
    ("free", "--budget 0 --max-risk 30 --max-colleges 1", 1),
    ("one_denial", "--budget 130 --max-risk 10 --max-colleges 3", 0),
    ("certain", "--budget 200 --max-colleges 20", 0),
    ("all_required", "--budget 180 --max-colleges 2", 1),
    ("both_required", "--budget 100 --max-colleges 1", 1),
  )

  check_page(name, options, exit_code)
}

test "the owner's lists of 40 similar colleges" with scenarios {
  (name, options, exit_code) = each(
    ("matches", "--budget 750 --max-risk 1", 0),
    ("matches", "--budget 1000 --max-risk 0.1", 1),
    ("waived", "--budget 100 --max-risk 2 --max-colleges 12", 1),
  )

  check_page(name, options, exit_code)
}

// Oak and Elm only differ in the scenario that has no chance.
test "a scenario with no chance settles a tie, unless some college has a status" with scenarios {
  check_page(each("tied", "tied_with_status"), "--budget 60", 0)
}

test "a spreadsheet's export, with symbols in the options too" with scenarios {
  check_page("exported", "--budget $102.50 --max-risk 11%", 0)
}

test "a chance that's too small to show, and a budget that buys nothing" with scenarios {
  check_page("tiny_chance", "--budget 39.99", 0)
}
