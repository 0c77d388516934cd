// These tests run the real main on a simulated machine.
import server/scenarios { CommandResult, run_command, start_command, write_file }

// Small enough to check by hand. Oak is affordable with chance 0.4 or 0.1, and State 0.9 or 0.6.
const two_colleges = """
  scenario,chance
  good,50
  bad,50

  college,rank,fee,required,admit good,admit bad,aid good,aid bad
  State,2,40,,90,60,100,100
  Oak,1,62.50,,80,20,50,50
  """

fn with_tool(scene: fn()) {
  scenarios.run(main, autostart: false, files: [("in.csv", two_colleges)], scene)
}

fn refusal(message: Str) -> CommandResult {
  CommandResult { exit_code: 2, stderr: "college-list: {message}\n" }
}

const whole_list = """
  Whole list: 2 colleges, $102.50 in fees
  Chance of at least one affordable offer: 79.00%
  If decisions were unrelated, it would be: 81.25%

  Choice  Best affordable offer     Fee  Chance
       1  Oak                    $62.50  25.00%
       2  State                  $40.00  54.00%
          No affordable offer            21.00%

  Number  Offers  Affordable offers
       0  17.00%             21.00%
       1  41.00%             58.00%
       2  42.00%             21.00%

  """

test "the chances of the whole list" with scenarios {
  with_tool(() => {
    expect run_command("in.csv") == CommandResult { stdout: whole_list }
  })
}

test "a list is suggested after the whole one" with scenarios {
  suggested = """
    Suggested list: 1 college, $40.00 in fees
    Chance of at least one affordable offer: 75.00%
    If decisions were unrelated, it would be: 75.00%

    Choice  Best affordable offer     Fee  Chance
         2  State                  $40.00  75.00%
            No affordable offer            25.00%

    Number  Offers  Affordable offers
         0  25.00%             25.00%
         1  75.00%             75.00%

    """

  with_tool(() => {
    expect run_command("in.csv --budget 100 --max-risk 25")
      == CommandResult { stdout: "{whole_list}\n{suggested}" }
  })
}

test "with no --max-risk, any risk is accepted" with scenarios {
  with_tool(() => {
    result = run_command("in.csv --budget 0")
    expect result.exit_code == 0
    expect result.stdout.contains("Suggested list: 0 colleges, $0.00 in fees\n")
  })
}

test "when every list is too risky, the safest is named" with scenarios {
  reason = """
    No list can meet the limits.
    Within $200.00, the chance of no affordable offer can't get down to 20.99%.
    The lowest that it gets is 21.00%, with Oak; State.

    """

  with_tool(() => {
    expect run_command("in.csv --budget 200 --max-risk 20.99")
      == CommandResult { exit_code: 1, stdout: "{whole_list}\n{reason}" }
  })
}

test "when the required colleges cost too much, it says so" with scenarios {
  with_tool(() => {
    write_file("in.csv", two_colleges.replace("62.50,", "62.50,yes"))
    result = run_command("in.csv --budget 62.49")
    expect result.exit_code == 1
    expect result.stdout.contains("Oak (required)")
    expect result.stdout.ends_with("alone cost $62.50, and the budget is $62.49.\n")
  })
}

test "limits that make no sense are refused" with scenarios {
  (arguments, message) = each(
    ("--budget lots", "--budget has to be an amount"),
    ("--budget=-1", "--budget has to be an amount"),
    ("--budget 100 --max-risk 101", "--max-risk has to be a percentage"),
    ("--max-risk 5", "--max-risk needs a --budget"),
  )

  with_tool(() => {
    result = run_command("in.csv {arguments}")
    expect result.exit_code == 2 and result.stdout.is_empty() and result.stderr.contains(message)
  })
}

test "--exact prints every digit" with scenarios {
  with_tool(() => {
    write_file("in.csv", two_colleges.replace("80,20", "80.01,20"))
    expect run_command("in.csv").stdout.contains("affordable offer: 79.00%\n")
    expect run_command("in.csv --exact").stdout.contains("affordable offer: 79.00025%\n")
  })
}

test "a file that can't be used is refused" with scenarios {
  with_tool(() => {
    expect run_command("x") == refusal(`"x": no such file or folder`)

    write_file("in.csv", two_colleges.replace("Oak,1", "Oak,2"))
    expect run_command("in.csv") == refusal("in.csv, line 7: another college has rank 2 too")

    write_file("in.csv", "")
    expect run_command("in.csv")
      == refusal(`in.csv: there's no row of headings that begins with "college"`)
  })
}

test "a name can't send control characters to the terminal" with scenarios {
  with_tool(() => {
    write_file("in.csv", two_colleges.replace("Oak", "Oak\u{1b}[2J"))
    stdout = run_command("in.csv --budget 200 --max-risk 0").stdout
    expect stdout.count("Oak\u{fffd}[2J") == 2 and not stdout.contains("\u{1b}")
  })
}

test "a reader that goes away ends the tool with 141" with scenarios {
  with_tool(() => {
    process = start_command("in.csv")
    process.close_output()
    expect process.wait_for_exit(1m) == 141
  })
}
