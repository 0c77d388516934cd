// These tests run the real main on a simulated machine, for its ordinary pages and its options.
// Those in src/command/ do the same, with a file for each other subject.
import server/scenarios { CommandResult, run_command, start_command, write_file }

// Small enough to check by hand. Oak is affordable with chance 0.4 or 0.1, and State 0.9 or 0.6.
pub const two_colleges = """
  scenario,chance
  good,50
  bad,50

  college,rank,fee,required,admit good,admit bad,aid good,aid bad
  State,2,40,,90,60,100,100
  Oak,1,62.50,,80,20,50,50
  """

pub fn with_tool(scene: fn()) {
  scenarios.run(main, autostart: false, files: [("in.csv", two_colleges)], scene)
}

pub const whole_list = """
  Whole list: 2 colleges, $102.50 in fees
  Chance of at least one affordable offer: 79.00%
  If decisions were unrelated, it would be: 81.25%

  Choice  Best affordable offer     Fee  Chance
       1  Oak                    $62.50  25.00%
       2  State                  $40.00  54.00%
          No affordable offer            21.00%

  Number  Offers  Affordable offers
       0  17.00%             21.00%
       1  41.00%             58.00%
       2  42.00%             21.00%

  """

test "the chances of the whole list" with scenarios {
  with_tool(() => {
    expect run_command("in.csv") == CommandResult { stdout: whole_list }
  })
}

test "a list is suggested after the whole one" with scenarios {
  suggested = """
    Suggested list: 1 college, $40.00 in fees
    Chance of at least one affordable offer: 75.00%
    If decisions were unrelated, it would be: 75.00%

    Choice  Best affordable offer     Fee  Chance
         2  State                  $40.00  75.00%
            No affordable offer            25.00%

    Number  Offers  Affordable offers
         0  25.00%             25.00%
         1  75.00%             75.00%

    """

  with_tool(() => {
    expect run_command("in.csv --budget 100 --max-risk 25")
      == CommandResult { stdout: "{whole_list}\n{suggested}" }
  })
}

test "with worths, the page is laid out the same, and the limits still hold" with scenarios {
  file = """
    scenario,chance
    good,50
    bad,50

    college,rank,fee,required,worth,admit good,admit bad,aid good,aid bad
    State,4,30,yes,30,90,50,100,100
    Elm,2,50,,40,80,40,100,50
    Oak,1,70,,100,60,20,100,100
    Ash,3,50,,40,90,70,100,100
    """

  page = """
    Whole list: 4 colleges, $200.00 in fees
    Chance of at least one affordable offer: 95.16%
    If decisions were unrelated, it would be: 98.20%

    Choice  Best affordable offer     Fee  Chance
         1  Oak                    $70.00  40.00%
         2  Elm                    $50.00  24.00%
         3  Ash                    $50.00  26.00%
         4  State (required)       $30.00   5.16%
            No affordable offer             4.84%

    Number  Offers  Affordable offers
         0   3.64%              4.84%
         1  16.24%             19.34%
         2  27.44%             26.94%
         3  31.84%             28.74%
         4  20.84%             20.14%

    Suggested list: 2 colleges, $80.00 in fees
    Chance of at least one affordable offer: 92.00%
    If decisions were unrelated, it would be: 94.00%

    Choice  Best affordable offer     Fee  Chance
         3  Ash                    $50.00  80.00%
         4  State (required)       $30.00  12.00%
            No affordable offer             8.00%

    Number  Offers  Affordable offers
         0   8.00%              8.00%
         1  34.00%             34.00%
         2  58.00%             58.00%

    """

  with_tool(() => {
    write_file("in.csv", file)
    expect run_command("in.csv --budget 100 --max-risk 10") == CommandResult { stdout: page }
  })
}

pub const early_denial = """
  scenario,chance
  good,50
  bad,50

  college,rank,fee,required,status,admit good,admit bad,aid good,aid bad
  Oak,1,60,,denied,60,20,100,100
  Elm,2,50,,,80,50,100,100
  Ash,3,40,,,70,20,100,100
  """

test "with a status, the page begins with the scenarios" with scenarios {
  (exact, rows) = each(
    ("", "Scenario  Before     Now\ngood      50.00%  33.33%\nbad       50.00%  66.67%\n"),
    (" --exact", "Scenario  Before  Now\ngood      50%     100/3%\nbad       50%     200/3%\n"),
  )

  with_tool(() => {
    write_file("in.csv", early_denial)
    expect run_command("in.csv{exact}").stdout.starts_with("{rows}\nWhole list: ")
  })
}

test "a column of blank statuses changes nothing" with scenarios {
  with_tool(() => {
    write_file("in.csv", two_colleges.replace("aid bad", "aid bad,status"))
    expect run_command("in.csv") == CommandResult { stdout: whole_list }
  })
}

test "--exact prints every digit" with scenarios {
  with_tool(() => {
    write_file("in.csv", two_colleges.replace("80,20", "80.01,20"))
    expect run_command("in.csv").stdout.contains("affordable offer: 79.00%\n")
    expect run_command("in.csv --exact").stdout.contains("affordable offer: 79.00025%\n")
  })
}

test "with no --max-risk, any risk is accepted" with scenarios {
  with_tool(() => {
    result = run_command("in.csv --budget 0")
    expect result.exit_code == 0
    expect result.stdout.contains("Suggested list: 0 colleges, $0.00 in fees\n")
  })
}

test "no cap is too large" with scenarios {
  cap = each("1000", "18446744073709551615", "18446744073709551617")

  with_tool(() => {
    command = "in.csv --budget 200"
    expect run_command("{command} --max-colleges {cap}") == run_command(command)
    expect run_command("{command} --max-risk 0 --max-colleges {cap}").stdout
      .contains("Within $200.00 and {cap} colleges, the chance")
  })
}

test "limits that make no sense are refused" with scenarios {
  (arguments, message) = each(
    ("--budget lots", "--budget has to be an amount"),
    ("--budget=-1", "--budget has to be an amount"),
    ("--budget 100 --max-risk 101", "--max-risk has to be a percentage"),
    ("--max-risk 5", "--max-risk needs a --budget"),
    ("--budget 100 --max-colleges 0", "--max-colleges has to be a whole number"),
    ("--budget 100 --max-colleges -1", "--max-colleges has to be a whole number"),
    ("--budget 100 --max-colleges 2.5", "--max-colleges has to be a whole number"),
    ("--budget 100 --max-colleges=", "--max-colleges has to be a whole number"),
    ("--max-colleges 2", "--max-colleges needs a --budget"),
    ("--budget 1.500", "--budget has to be an amount"),
    ("--budget 100 --max-rsk 5", "--max-rsk"),
  )

  with_tool(() => {
    result = run_command("in.csv {arguments}")
    expect result.exit_code == 2 and result.stdout.is_empty() and result.stderr.contains(message)
  })
}

test "a reader that goes away ends the tool with 141" with scenarios {
  with_tool(() => {
    process = start_command("in.csv")
    process.close_output()
    expect process.wait_for_exit(1m) == 141
  })
}
