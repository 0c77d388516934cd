// What the command says about a mistake in the file. src/input.tests tries many more on the reader.
import server/scenarios { CommandResult, run_command, write_file }
import ../cells
import ../main { two_colleges, with_tool }
import ./golden

fn refusal(message: Str) -> CommandResult {
  CommandResult { exit_code: 2, stderr: "college-list: {message}\n" }
}

test "a file that can't be used is refused" with scenarios {
  with_tool(() => {
    expect run_command("x") == refusal(`"x": no such file or folder`)

    write_file("in.csv", two_colleges.replace("Oak,1", "Oak,2"))
    expect run_command("in.csv") == refusal("in.csv, line 7: another college has rank 2 too")

    write_file("in.csv", "")
    expect run_command("in.csv")
      == refusal(`in.csv: there's no row of headings that begins with "college"`)
  })
}

test "a college can't be counted twice by pasting its name" with scenarios {
  pasted = each("Oak College\u{200e}", "Oak\u{200b}\u{a0}College \u{200e}")
  file = """
    scenario,chance
    all,100

    college,rank,fee,required,admit all,aid all
    Oak College,1,60,,50,100
    {pasted},2,60,,50,100
    """

  with_tool(() => {
    write_file("in.csv", file)
    result = run_command("in.csv --budget 120 --max-risk 30")
    expect result.exit_code == 2 and result.stdout.is_empty()
    expect result.stderr.contains("line 6: ") and result.stderr.ends_with("is listed twice\n")
  })
}

test "an invisible name is refused, and so is a status past the last heading" with scenarios {
  (rows, message) = each(
    ("Oak,1,60,,50,100\n\u{200b} \u{2060},2,50,,80,100", "line 6: the name is blank"),
    ("Oak,1,60,,50,100,denied\nElm,2,50,,80,100", "line 5: there are more cells than headings"),
  )

  headings = "college,rank,fee,required,admit all,aid all"

  with_tool(() => {
    write_file("in.csv", "scenario,chance\nall,100\n\n{headings}\n{rows}\n")
    expect run_command("in.csv") == refusal("in.csv, {message}")
  })
}

test "impossible results and unknown statuses are mistakes in the file" with scenarios {
  (colleges, words) = each(
    (
      """
        college,rank,fee,required,status,admit good,admit bad,aid good,aid bad
        Elm,2,50,,denied,100,50,100,100
        Oak,1,60,,admitted,60,0,100,100
        Ash,3,40,,denied,70,25,100,100
        """,
      `line 6: the result at "Elm" is impossible`,
    ),
    (
      """
        college,rank,fee,required,status,admit good,admit bad,aid good,aid bad
        Oak,1,60,,deferred,60,20,100,100
        """,
      `line 6: "status" is "deferred"`,
    ),
  )

  with_tool(() => {
    write_file("in.csv", "scenario,chance\ngood,50\nbad,50\n\n{colleges}\n")
    result = run_command("in.csv")
    expect result.exit_code == 2 and result.stdout.is_empty() and result.stderr.contains(words)
  })
}

// README.md's early round, with these headings after the chances'.
fn early_round(headings: Str) -> Text {
  golden.worksheet("eight")
    .replace("aid weak", "aid weak,{headings}")
    .replace("80,60,35", "80,60,35,denied")
    .replace("70,50,30", "70,50,30,denied")
}

test "denials under a pasted heading are read" with scenarios {
  file = early_round("status\u{200e},notes").replace("100,100,95", "100,100,95,,affordable")
  options = "--budget 300 --max-risk 5"

  with_tool(() => {
    write_file("in.csv", file)
    expect run_command("in.csv {options}")
      == CommandResult { exit_code: 1, stdout: golden.page("two_denials", options) }
  })
}

test "denials under another heading are refused" with scenarios {
  with_tool(() => {
    write_file("in.csv", early_round(each("decision", "")))
    result = run_command("in.csv --budget 300 --max-risk 5")
    expect result.exit_code == 2 and result.stdout.is_empty()
    expect result.stderr.contains("line 10: ")
      and result.stderr.contains(`should be headed "status"`)
  })
}

test "ditto marks are refused, with the notes in the middle or last" with scenarios {
  (colleges, line) = each(
    (
      """
        college,rank,fee,notes,required,admit all,aid all
        Oak,1,60,",,50,100
        Elm,2,60,",yes,90,100
        """,
      5,
    ),
    (
      """
        college,rank,fee,required,admit all,aid all,notes
        Oak,1,60,,25,100,visit in May
        Elm,2,50,,50,100, "{" "}
        State,3,40,yes,90,100, "{" "}
        Pine,4,30,,75,100,
        """,
      6,
    ),
  )

  with_tool(() => {
    write_file("in.csv", "scenario,chance\nall,100\n\n{colleges}\n")
    result = run_command("in.csv --budget 100")
    expect result.exit_code == 2 and result.stdout.is_empty()
    expect result.stderr.contains("line {line}: ") and result.stderr.contains("quotation mark")
  })
}

test "a misplaced quote is blamed on its own line, and not on its row's first" with scenarios {
  (slip, message) = each(
    (" soon", "there's text after a cell's closing quote"),
    (`,5"`, "an unquoted cell contains a quote"),
    (`,"soon`, "a quote isn't closed"),
  )

  file = """
    scenario,chance
    all,100

    college,rank,fee,required,admit all,aid all,notes
    Oak,1,60,,50,100,"visit in May,
    ask about aid"{slip}

    """

  with_tool(() => {
    write_file("in.csv", file)
    expect run_command("in.csv") == refusal("in.csv, line 6: {message}")
  })
}

test "a note's second line is counted where lines end in a lone carriage return" with scenarios {
  file = """
    scenario,chance
    all,100

    college,rank,fee,required,admit all,aid all,notes
    Oak,1,60,,50,100,"visit in May,
    ask about aid"
    Elm,2,sixty,,50,100

    """

  with_tool(() => {
    write_file("in.csv", file.replace("\n", "\r"))
    expect run_command("in.csv")
      == refusal("in.csv, line 7: \"fee\" is \"sixty\", and has to be {cells.dollars_rule}")
  })
}
