// How the command prints names that have invisible or control characters.
import random
import server/scenarios { run_command, write_file }
import ../main { early_denial, two_colleges, with_tool }

test "a name can't send control characters to the terminal" with scenarios {
  with_tool(() => {
    write_file("in.csv", two_colleges.replace("Oak", "Oak\u{1b}[2J"))
    stdout = run_command("in.csv --budget 200 --max-risk 0").stdout
    expect stdout.count("Oak\u{fffd}[2J") == 2 and not stdout.contains("\u{1b}")
  })
}

test "a line break in a name can't add a line to the page" with scenarios {
  with_tool(() => {
    command = "in.csv --budget 200 --max-risk 0"
    lines = run_command(command).stdout.lines().size
    write_file("in.csv", two_colleges.replace("Oak", "\"Oak\nSuggested list\""))
    expect run_command(command).stdout.lines().size == lines
  })
}

test "a direction mark in a name is left out of the safest list's sentence too" with scenarios {
  with_tool(() => {
    write_file(
      "in.csv",
      """
        scenario,chance
        all,100

        college,rank,fee,required,admit all,aid all,notes
        Oak\u{200e} College,1,60,,50,100,"visit in May,
        ask about aid"
        Elm,2,60,,40,100,{`""""`}
        """,
    )
    result = run_command("in.csv --budget 60 --max-risk 5")
    expect result.exit_code == 1 and result.stdout.starts_with("Whole list: 2 colleges")
    expect result.stdout.contains("1  Oak College            $60.00  50.00%\n")
    expect result.stdout.ends_with("The lowest that it gets is 50.00%, with Oak College.\n")
  })
}

test "a scenario's name is shown as a college's is" with scenarios {
  with_tool(() => {
    write_file("in.csv", early_denial.replace("good", "go\u{200e}od\u{1b}"))
    expect run_command("in.csv").stdout.contains("\ngood\u{fffd}     50.00%  33.33%\n")
  })
}

// Direction marks and overrides, other invisible characters, and controls.
const odd_chars = "\u{200e}\u{200f}\u{61c}\u{202e}\u{2066}\u{200d}\u{feff}\u{2028}\u{85}\u{1b}\t\n"

test "any name reads the same everywhere as in the tables" (seed: u64, other: Char) with scenarios {
  var rng = random.new(seed), chars = odd_chars.char_list() + [other]
  rng.shuffle(edit chars)
  name = "Oak{chars[..3].map(char => "{char}").join("")}North"
  cell = "\"{name.replace(`"`, `""`)}\""
  file = two_colleges.replace("Oak", cell)

  with_tool(() => {
    write_file("in.csv", file)
    page = run_command("in.csv --budget 200 --max-risk 0").stdout
    row = page.lines().first_where(line => line.contains("Oak")) else panic("Oak has a row")
    in_table = "{row.trim_prefix("     1  ").cut_text("North").0}North"
    expect page.ends_with(", with {in_table}; State.\n")

    write_file("in.csv", file.replace("State", cell))
    expect run_command("in.csv").stderr.ends_with("\"{in_table}\" is listed twice\n")
  })
}
