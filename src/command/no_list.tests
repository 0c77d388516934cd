// The reasons that the command gives when no list will do.
import server/scenarios { CommandResult, run_command, write_file }
import ../main { two_colleges, whole_list, with_tool }
import ./golden

test "when every list is too risky, the safest is named" with scenarios {
  reason = """
    No list can meet the limits.
    Within $200.00, the chance of no affordable offer can't get down to 20.99%.
    The lowest that it gets is 21.00%, with Oak; State.

    """

  with_tool(() => {
    expect run_command("in.csv --budget 200 --max-risk 20.99")
      == CommandResult { exit_code: 1, stdout: "{whole_list}\n{reason}" }
  })
}

test "when a required college rules out a safe list, the reason says so" with scenarios {
  // State alone costs $40, and its risk is 25%.
  reason = """
    No list can meet the limits.
    Within $70.00, and with every required college, the chance of no affordable offer can't get down to 25.00%.
    The lowest that it gets is 75.00%, with Oak.

    """

  with_tool(() => {
    write_file("in.csv", two_colleges.replace("62.50,", "62.50,yes"))
    result = run_command("in.csv --budget 70 --max-risk 25")
    expect result.exit_code == 1 and result.stdout.ends_with(reason)
  })
}

test "a risk that's the least bit over the limit is refused, and reads as over it" with scenarios {
  (exact, risk) = each(("", "25.01%"), (" --exact", "25.0000003%"))

  with_tool(() => {
    write_file(
      "in.csv",
      """
        scenario,chance
        usual,99.99
        rare,0.01
        college,rank,fee,required,admit usual,admit rare,aid usual,aid rare
        Oak,1,10,,75,83.33,100,90
        """,
    )
    result = run_command("in.csv --budget 10 --max-risk 25{exact}")
    expect result.exit_code == 1
    expect result.stdout.ends_with(
      "down to 25.00%.\nThe lowest that it gets is {risk}, with Oak.\n"
    )
  })
}

test "when the required colleges cost too much, it says so" with scenarios {
  with_tool(() => {
    write_file("in.csv", two_colleges.replace("62.50,", "62.50,yes"))
    result = run_command("in.csv --budget 62.49")
    expect result.exit_code == 1
    expect result.stdout.contains("Oak (required)")
    expect result.stdout.ends_with("alone cost $62.50, and the budget is $62.49.\n")
  })
}

test "when too many colleges are required or applied to, it says so" with scenarios {
  reason = """
    No list can meet the limits.
    The colleges that are required or already applied to number 3, and the cap is 2 colleges.

    """

  with_tool(() => {
    write_file("in.csv", golden.worksheet("two_denials"))
    result = run_command("in.csv --budget 300 --max-colleges 2")
    expect result.exit_code == 1 and result.stdout.ends_with(reason)
  })
}
