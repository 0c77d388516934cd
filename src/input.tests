import random
import ./input/ditto_marks
import ./model { Estimate, Sketch }
import ./sample_files { Kind, ScenarioCount }
import ./worksheet { College, Prospect, Scenario, Status }

const sample = """
  scenario,chance
  good,40
  bad,60

  college,rank,fee,required,admit good,admit bad,aid good,aid bad
  State,7,40,yes,95,80,100,100
  "Oak, North",2,62.50,,30,12.5,70,60
  """

fn mistake_in(text: Str) -> Mistake? {
  _ = parse(text) catch e { return e }
  none
}

// What's said about the sample after one change to it.
fn complaint(from: Str, to: Str) -> Text {
  mistake = mistake_in(sample.replace(from, to)) else return "nothing"
  if mistake.line is some(line) { "{line}: {mistake.message}" } else { mistake.message }
}

// The line of the file on which a row begins.
fn line_of(rows: [List<Text>], at: Size) -> Size {
  1 + rows[..at].sum(row => 1 + row.sum(cell => cell.count("\n")))
}

test "colleges are read in the student's order" {
  expect parse(sample) == Worksheet {
    scenarios: [Scenario { name: "good", chance: 40 }, Scenario { name: "bad", chance: 60 }],
    colleges: [
      College {
        name: "Oak, North",
        fee: 62.5,
        is_required: false,
        prospects: [Prospect { admit: 30, aid: 70 }, Prospect { admit: 12.5, aid: 60 }],
      },
      College {
        name: "State",
        fee: 40,
        is_required: true,
        prospects: [Prospect { admit: 95, aid: 100 }, Prospect { admit: 80, aid: 100 }],
      },
    ],
  }
}

test "a spreadsheet's padding, symbols, order of columns and extra columns make no difference" {
  exported = """
    \u{feff}Scenario,Chance,,,,,,,
    good,40%,,,,,,,
    bad,60.00%,,,,,,,
    ,,,,,,,,
    College,Fee,Rank,Aid Bad,Admit Bad,Aid Good,Admit Good,Required,Notes
     "Oak, North" ,$62.50,2,60%,12.5%,70%,30%,FALSE,visit in May
    State, $40.00, 7, 100%, 80%, 100%, 95%, TRUE,
    """

  expect parse(exported.replace("\n", "\r\n")) == parse(sample)
}

type CollegeCount = Int where 1 <= it <= 40

test "any worksheet is read back, however it's typed" (
  seed: u64,
  colleges: CollegeCount,
  scenarios: ScenarioCount,
) {
  var rng = random.new(seed)
  sheet = sample_files.any_sheet(edit rng, colleges, scenarios, each(Kind.all))

  expect parse(sample_files.typed(edit rng, sheet)) == sheet
}

test "no spelling of a college's or a scenario's name lets it be listed twice" (
  seed: u64,
  is_college: Bool,
) {
  var rng = random.new(seed)
  sheet = sample_files.any_sheet(edit rng, 3, 3)
  var lines = sample_files.cells_of(edit rng, sheet)
  last = if is_college { lines.size - 1 } else { 3 }
  earlier = last - 1 - rng.below(2)
  name = lines[earlier][0]
  for row in [earlier, last] { lines[row][0] = sample_files.respelled(edit rng, name) }

  expect mistake_in(sample_files.as_csv(edit rng, lines)) is some(found)
    and found.line == line_of(lines, last)
    and found.message.ends_with("is listed twice")
}

test "a scenario finds its columns, however its name is spelled" (seed: u64) {
  var rng = random.new(seed)
  sheet = sample_files.any_sheet(edit rng, 2, 3)
  var lines = sample_files.cells_of(edit rng, sheet)
  for row in 1..=3 {
    lines[row][0] = sample_files.respelled(edit rng, lines[row][0])
  }

  expect parse(sample_files.as_csv(edit rng, lines)).colleges == sheet.colleges
}

test "a name or a heading with nothing to see is blank" (seed: u64) {
  var rng = random.new(seed)
  blank = sample_files.respelled(edit rng, "")

  expect complaint("good,40", "{blank},40") == "2: the name is blank"
  expect complaint("State", blank) == "6: the name is blank"
  expect parse(sample.replace("\n", "\n{blank}\n")) == parse(sample)
  expect parse(sample.replace("chance", "chance,{blank}")) == parse(sample)
  expect mistake_in(sample.replace("aid bad", "aid bad,{blank}") + ",visit")
    == Mistake { line: 7, message: "there are more cells than headings" }
}

test "names that differ in any other way are different colleges" {
  other = each("Oak,North", "O ak, North", "Oak North", "Öak, North", "Oak\u{200d}, North")

  expect parse(sample.replace("State", "\"{other}\"")).colleges.size == 2
}

test "a name keeps its own capitals and spaces" {
  name = "STATE\u{200b}\u{a0} u"

  expect parse(sample.replace("State", name)).colleges[1].name == name
}

test "a stray comma anywhere in a college's row never changes the worksheet unnoticed" (
  seed: u64,
  scenarios: ScenarioCount,
) {
  var rng = sample_files.each_rng(seed, 4)
  sheet = sample_files.any_sheet(edit rng, 2, scenarios, each(Kind.all))
  var lines = sample_files.cells_of(edit rng, sheet)

  // A blank last column gives the cells somewhere to shift to.
  if rng.below(2) == 0 {
    headings = lines.size - 3
    for at in headings..lines.size {
      lines[at].push(if at == headings { "visit" } else { "" })
    }
  }

  row = lines.size - 1 - rng.below(2)
  for column, cell in lines[row] {
    chars = cell.char_list()
    at = chars[..rng.below(chars.size + 1)].sum(char => char.utf8_size())

    // The blank line at the end has the last row padded like the others.
    var mistyped = lines + [[]]
    mistyped[row][column] = cell[..at]
    mistyped[row].insert(column + 1, cell[at..])
    found: Worksheet? = parse(sample_files.as_csv(edit rng, mistyped)) catch _ { none }
    expect found is none or found == sheet
  }
}

test "ditto marks in any cells are refused, at the first row that has one" (
  seed: u64,
  colleges: CollegeCount,
  scenarios: ScenarioCount,
) {
  var rng = random.new(seed)
  sheet = sample_files.any_sheet(edit rng, colleges, scenarios)
  var lines = sample_files.cells_of(edit rng, sheet), first_row = lines.size
  column = rng.below(lines[lines.size - 1].size)
  for _ in 0..=rng.below(4) {
    row = rng.below(lines.size)
    lines[row].grow_to(column + 1, "")
    lines[row][if rng.below(4) == 0 { rng.below(column + 1) } else { column }] = "DITTO"
    first_row = min(first_row, row)
  }

  mark = ["\"", " \" ", "\"   ", "\"\t", "\"\u{a0}"][rng.below(5)]
  text =
    sample_files.as_csv(edit rng, lines + [[]]).replace(`"DITTO"`, "DITTO").replace("DITTO", mark)

  expect mistake_in(text) is some(found)
    and found.line == line_of(lines, first_row)
    and found.message.contains("quotation mark")
}

test "any mistake is blamed on the same line, however the lines end" (seed: u64) {
  var rng = random.new(seed)
  sheet = sample_files.any_sheet(edit rng, 8, 2)
  text = sample_files.typed(edit rng, sheet).replace("\r\n", "\n").replace("\r", "\n")
  chars = text.char_list()
  for slip in ["x", ",", "\n", `"`, `,"`, `,",`] {
    at = chars[..rng.below(chars.size + 1)].sum(char => char.utf8_size())
    mistyped = "{text[..at]}{slip}{text[at..]}"
    for ending in ["\r", "\r\n"] {
      expect mistake_in(mistyped.replace("\n", ending))?.line == mistake_in(mistyped)?.line
    }
  }
}

test "a ditto mark's line is the one where its row begins" {
  expect complaint("State,7,40,yes", "\"State\nCollege\",7,40,\"") == "6: {ditto_marks.complaint}"
  expect complaint("scenario,", "\u{feff}\",") == "1: {ditto_marks.complaint}"
}

test "a quote in the middle of a cell isn't taken for a ditto mark" {
  expect complaint("State", `State 5"`) == "6: an unquoted cell contains a quote"
}

test "ranks are compared as numbers, and not as text" {
  expect parse(sample.replace("State,7", "State,10")) == parse(sample)
  expect complaint("State,7", "State,02") == "7: another college has rank 2 too"
}

test "a scenario may be named college" {
  sheet = parse(sample.replace("bad", "College"))

  expect sheet.scenarios.map(scenario => scenario.name) == ["good", "College"]
  expect sheet.colleges == parse(sample).colleges
}

test "mistakes in the scenarios" {
  expect complaint(sample, "") == `there's no row of headings that begins with "college"`
  expect complaint("scenario,", "") == "the file has to begin with the headings scenario,chance"
  expect complaint("bad,60\n", "bad,59.99\n") == "1: the scenarios' chances total 99.99%, not 100%"
  expect complaint("good,40\nbad,60\n", "") == "1: the scenarios' chances total 0.00%, not 100%"
  expect complaint("bad,60\n", "Good,60\n") == `3: "Good" is listed twice`
  expect complaint("bad,60\n", "bad,60,5\n") == "3: a scenario has just a name and a chance"
  expect complaint("bad,60\n", "bad\n")
    == "3: \"chance\" is blank, and has to be {cells.percent_rule}"
}

test "mistakes in the colleges" {
  expect complaint("required", "requierd") == `5: there's no column "required"`
  expect complaint("aid bad", "aid good") == `5: there are two columns "aid good"`
  expect complaint(sample.cut_text("aid bad").1 else "", "")
    == "5: there are no colleges below the headings"
  expect complaint("State", "") == "6: the name is blank"
  expect complaint("State", `"oak, north"`) == `7: "Oak, North" is listed twice`
  expect complaint("State,7", "State,2") == "7: another college has rank 2 too"
  expect complaint("State,7", "State,0")
    == `6: "rank" is "0", and has to be a whole number from 1 up`
  expect complaint("yes", "must") == `6: "required" is "must", and has to be yes, no or blank`
  expect complaint("62.50", "-1") == `7: "fee" is "-1", and has to be an amount such as 75 or 62.50`
  expect complaint("62.50", "92233720368547758") == "7: the fees are too large to add up"
  expect complaint("95", "101")
    == "6: \"admit good\" is \"101\", and has to be {cells.percent_rule}"
  expect complaint(",70,60", ",70") == "7: \"aid bad\" is blank, and has to be {cells.percent_rule}"
  expect complaint(`"Oak, North"`, "Oak, North") == "7: there are more cells than headings"
  expect complaint(`North"`, "North") == "7: a quote isn't closed"
}

// The rows start on line 5, and each has a name, a rank and a worth.
fn file_of_worths(rows: [Str]) -> Text {
  "scenario,chance\nall,100\n\ncollege,fee,required,admit all,aid all,rank,Worth\n"
    + rows.map(row => "{row.cut(',').0},60,,50,100,{row.cut(',').1 else ""}\n").join("")
}

test "worths may be equal, and go by rank and not by row" {
  sheet = parse(file_of_worths(["Ash,9,1", "Oak,1,100", "Elm,5,100"]))

  expect sheet.colleges.map(college => college.worth else 0) == [100, 100, 1]
}

test "with a column of worths, every college needs one" {
  (row, found) = each(("Elm,2", "blank"), ("Elm,2,", "blank"), ("Elm,2,0", `"0"`))
  message = "\"worth\" is {found}, and has to be a whole number from 1 to 100"

  expect parse(file_of_worths(["Oak,1,80", row])) fails Mistake { line: 6, message }
  expect parse(file_of_worths([row])) fails Mistake { line: 5, message }
}

test "a second column of worths is refused" {
  expect parse(file_of_worths(["Oak,1,80,80"]).replace("Worth", "Worth,worth")) fails Mistake {
    line: 4,
    message: `there are two columns "worth"`,
  }
}

test "the highest-ranked college that's worth more than the one above it is refused" {
  message = `"Elm" can't be worth more than "Oak", which is ranked above it`

  expect parse(file_of_worths(["Elm,2,81", "Oak,1,80"])) fails Mistake { line: 5, message }
  expect parse(file_of_worths([
    "Yew,40,99",
    "Fir,1,90",
    "Elm,20,81",
    "Oak\u{200e},3,80",
  ])) fails Mistake { line: 7, message }
}

// The rows start on line 7.
fn file_of_statuses(rows: [Str]) -> Text {
  "scenario,chance\ngood,50\nbad,50\nnever,0\n\n"
    + "college,rank,admit good,admit bad,aid good,aid bad,Status,fee,required,admit never,aid never\n"
    + rows.map(row => "{row},60,,50,50\n").join("")
}

test "an unknown status is refused, and so is a second column of them" {
  file = file_of_statuses(["Oak,1,60,20,100,100,deferred"])

  expect parse(file) fails Mistake {
    line: 7,
    message: "\"status\" is \"deferred\", and has to be {cells.status_rule}",
  }

  expect parse(file.replace("aid never", "aid never,status")) fails Mistake {
    line: 6,
    message: `there are two columns "status"`,
  }
}

// Besides unknown and blank ones, these have known words that don't make a column count.
const ignored_headings: List<Text> = ["decision", "statuses", "", "college", "admit nowhere"]

test "with no column of statuses, one in any ignored cell is refused, at the first such row" (
  seed: u64,
  colleges: CollegeCount,
) {
  var rng = random.new(seed)
  sheet = sample_files.any_sheet(edit rng, colleges, 2, each(Kind.all))
  var lines = sample_files.cells_of(edit rng, sheet), first_row = lines.size
  headings = lines.size - colleges - 1
  has_column = lines[headings].any(heading => cells.name_key(heading) == "status")
  for _ in 0..=rng.below(3) {
    column = 1 + rng.below(lines[headings].size)
    for edit line in lines[headings..] { line.insert(column, "") }
    heading = ignored_headings[rng.below(ignored_headings.size)]
    lines[headings][column] = sample_files.respelled(edit rng, heading)

    row = headings + 1 + rng.below(colleges)
    status = Status.all[rng.below(Status.all.size)]
    lines[row][column] = sample_files.any_case(edit rng, status.name)
    first_row = min(first_row, row)
  }

  text = sample_files.as_csv(edit rng, lines)
  if not has_column {
    expect mistake_in(text) is some(found)
      and found.line == line_of(lines, first_row)
      and found.message.ends_with(`should be headed "status"`)
  } else if lines[headings].last() is some(last) and cells.name_key(last).is_empty() {
    expect mistake_in(text)?.message == "there are more cells than headings"
  } else {
    expect parse(text) == sheet
  }
}

test "a name may be a status, and a note may mention one" {
  text = sample.replace("State", "Denied").replace("aid bad", "aid bad,applied") + ",denied in 2026"

  expect parse(text).colleges.map(college => college.name) == ["Oak, North", "Denied"]
}

test "a status in a column that's read is a mistake in that column" {
  expect complaint("yes", "applied") == `6: "required" is "applied", and has to be yes, no or blank`
  expect complaint(",70,60", ",70,denied").starts_with(`7: "aid bad" is "denied"`)
}

fn impossible(line: Size, name: Str) -> Mistake {
  rest = "given the chances and any results at the colleges ranked above it"
  Mistake { line, message: "the result at \"{name}\" is impossible, {rest}" }
}

test "a result that only fits a scenario with no chance is impossible" {
  row = each(
    "100,100,50,50,denied",
    "0,0,50,50,admitted",
    "0,50,50,0,affordable",
    "0,50,50,100,unaffordable",
  )

  expect mistake_in(file_of_statuses(["Oak\u{200e},1,{row}"])) == impossible(7, "Oak")
}

test "results that are impossible together are found by rank, and not by row" {
  file = file_of_statuses([
    "Elm,2,100,50,100,100,denied",
    "Oak,1,60,0,100,100,admitted",
    "Ash,3,100,100,100,100,denied",
  ])

  expect mistake_in(file) == impossible(7, "Elm")
  expect mistake_in(file.replace("admitted", "applied")) == impossible(9, "Ash")
}

test "any results are refused just where the model first gives them no chance" (
  seed: u64,
  cuts: [Estimate; 2],
  sketches: [Sketch; 4],
  statuses: [Status?; 4],
) {
  var rng = random.new(seed), sheet = model.sketched(cuts, sketches), blamed: Text? = none
  for at, status in statuses {
    sheet.colleges[at].status = status
    if blamed is none and model.total(model.destinations(sheet, [false; 4])).is_zero() {
      blamed = sheet.colleges[at].name
    }
  }

  expect mistake_in(sample_files.typed(edit rng, sheet))?.message
    == blamed.map(name => impossible(0, name).message)
}

test "a decimal comma can't push a row's chances into a blank column of notes" {
  text = """
    scenario,chance
    usual,100
    college,rank,fee,required,admit usual,aid usual,notes
    Oak,1,60,,12,5,50,
    """

  expect parse(text) fails Mistake { line: 4, message: "there are more cells than headings" }
}

test "a damaged file is read or refused, without a panic" (position: u16, new_byte: u8?) {
  var damaged = copy sample.bytes
  at = Int(position) % damaged.size
  if new_byte is some(byte) { damaged[at] = byte } else { damaged.truncate(at) }
  _ = parse(damaged.utf8_lossy()) catch e { expect not e.message.is_empty() }
}
