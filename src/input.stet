// Reads a worksheet from CSV, which has a table of scenarios and then a table of colleges.
import csv
import unicode
import ./cells
import ./results
import ./worksheet {
  College, Dollars, Percent, Percentage, Prospect, Scenario, Status, Worksheet, Worth, certain,
}

// A mistake in the file. It has no line if it's about the file as a whole.
pub data Mistake { line: Size?, message: Text }

// `cells` ends at the last one that isn't blank, and `width` counts the blank ones after it too.
data Row { line: Size, cells: List<Text>, width: Size }

fn Row.mistake(self, message: Str) -> Mistake { Mistake { line: @line, message } }

// A row may leave off its last cells, which are then blank.
fn Row.cell(self, column: Size) -> Str {
  if column < @cells.size { @cells[column] } else { "" }
}

// The row with each cell replaced by its key, which is how headings are compared.
fn Row.as_headings(self) -> Row {
  Row { ..self, cells: without_padding(@cells.map(cell => cells.name_key(cell))) }
}

fn without_padding(texts: [Text]) -> List<Text> {
  last = texts.find_last_where(text => not text.is_empty()) else return []
  texts[..last + 1]
}

// A row such as "college,50" is a scenario with that name, and not the second table's headings.
fn Row.starts_colleges(self) -> Bool {
  is_scenario = @cells.size == 2 and cells.percent(@cell(1)) is not none
  cells.name_key(@cell(0)) == "college" and not is_scenario
}

pub fn parse(text: Str) -> Worksheet {
  rows = read_rows(text)
  split = rows.find_where(row => row.starts_colleges()) else fail Mistake {
    line: none,
    message: "there's no row of headings that begins with \"college\"",
  }

  scenarios = parse_scenarios(rows[..split])
  ranked = parse_colleges(rows[split].as_headings(), rows[split + 1..], scenarios)
  sheet = Worksheet { scenarios, colleges: ranked.map(entry => entry.college) }
  if results.first_impossible(sheet) is some(at) { fail impossible_result(ranked[at]) }

  sheet
}

// Drops the blank cells and rows that a spreadsheet pads its tables with.
fn read_rows(text: Str) -> List<Row> {
  repaired = repair(text)
  refuse_ditto_marks(repaired)

  var reader = csv.reader(repaired, ','), rows = List<Row>()
  while reader.next() catch e { fail Mistake { line: e.line, message: "{e.kind.message()}" } } {
    var trimmed: List<Text> = reader.row.map(cell => "{unicode.trim(cell)}")

    // Every row begins with a name or a heading, which may be blank without being empty.
    if cells.name_key(trimmed[0]).is_empty() { trimmed[0] = "" }
    row = Row { line: reader.line, cells: without_padding(trimmed), width: trimmed.size }
    if not row.cells.is_empty() { rows.push(row) }
  }

  rows
}

// Returns strict CSV with a line feed at the end of every line, since lines are counted by those.
// csv.repair leaves a lone carriage return as it is if it's between quotes.
fn repair(text: Str) -> Text {
  strict = csv.repair(text, ',', csv.Leniency { trim_around_quotes: true, allow_lone_cr: true })
  strict.split_text("\r\n").map(piece => piece.replace("\r", "\n")).join("\r\n")
}

// A lone `"` opens a quoted cell, which takes in the rows down to the next one. This goes by the
// text and not by the reader's cells, since marks that don't pair up leave no cell to look at.
fn refuse_ditto_marks(text: Str) {
  var line = 1, row_line = 1, is_quoted = false, previous: u8 = '\n'
  body = text.trim_prefix("\u{feff}")
  for at, byte in body.bytes {
    if byte == '"' {
      starts_cell = not is_quoted and previous is ',' | '\n'
      if starts_cell and begins_with_cell_end(body[at + 1..]) {
        fail Mistake { line: row_line, message: ditto_message }
      }

      is_quoted = not is_quoted
    } else if byte == '\n' {
      line += 1
      if not is_quoted { row_line = line }
    }

    previous = byte
  }
}

const ditto_message = "a cell begins with a quotation mark and then a comma or a line break. "
  + "If that's a ditto mark, write out what it stands for"

fn begins_with_cell_end(text: Str) -> Bool {
  (spaces, rest) = unicode.split_prefix_where(text, char => char.is_space())
  spaces.has('\n') or spaces.has('\r') or rest.starts_with(",")
}

fn parse_scenarios(rows: [Row]) -> List<Scenario> {
  if rows.is_empty() or rows[0].as_headings().cells.join(",") != "scenario,chance" {
    fail Mistake { line: none, message: "the file has to begin with the headings scenario,chance" }
  }

  var scenarios = List<Scenario>(), names = Set<Text>()
  for row in rows[1..] {
    if row.cells.size > 2 { fail row.mistake("a scenario has just a name and a chance") }
    name = new_name(row, edit names)
    scenarios.push(Scenario { name, chance: percent_in(row, Column { at: 1, heading: "chance" }) })
  }

  total = scenarios.sum(scenario => scenario.chance.units)
  if total != certain {
    fail rows[0].mistake("the scenarios' chances total {Percentage.units(total)}%, not 100%")
  }

  scenarios
}

// The name in a row's first cell, which no earlier row of its table may have.
fn new_name(row: Row, edit taken: Set<Text>) -> Text {
  name = row.cell(0)
  if name.is_empty() { fail row.mistake("the name is blank") }
  if not taken.add(cells.name_key(name)) {
    fail row.mistake("\"{cells.shown_name(name)}\" is listed twice")
  }

  name
}

data Column { at: Size, heading: Text }
data ProspectColumns { admit: Column, aid: Column }

data Columns {
  rank: Column,
  fee: Column,
  required: Column,
  worth: Column?,
  status: Column?,
  prospects: List<ProspectColumns>,
}

// The first column, which has the names, is always read.
fn Columns.ignores(self, at: Size) -> Bool {
  at != 0
    and not [@rank.at, @fee.at, @required.at].has(at)
    and @worth?.at != at
    and @status?.at != at
    and @prospects.all(pair => pair.admit.at != at and pair.aid.at != at)
}

// The headings' cells have to be keys already.
fn find_columns(headings: Row, scenarios: [Scenario]) -> Columns {
  var prospects = List<ProspectColumns>()
  for scenario in scenarios {
    prospects.push(ProspectColumns {
      admit: find_column(headings, "admit {scenario.name}"),
      aid: find_column(headings, "aid {scenario.name}"),
    })
  }

  Columns {
    rank: find_column(headings, "rank"),
    fee: find_column(headings, "fee"),
    required: find_column(headings, "required"),
    worth: find_optional_column(headings, "worth"),
    status: find_optional_column(headings, "status"),
    prospects,
  }
}

fn find_column(headings: Row, heading: Str) -> Column {
  find_optional_column(headings, heading)
    else fail headings.mistake("there's no column \"{heading}\"")
}

fn find_optional_column(headings: Row, heading: Str) -> Column? {
  key = cells.name_key(heading)
  at = try headings.cells.find(key)
  if headings.cells[at + 1..].has(key) {
    fail headings.mistake("there are two columns \"{heading}\"")
  }

  Column { at, heading }
}

data Entry { rank: Int, line: Size, college: College }

// Returns the colleges in the student's order.
fn parse_colleges(headings: Row, rows: [Row], scenarios: [Scenario]) -> List<Entry> {
  columns = find_columns(headings, scenarios)
  if rows.is_empty() {
    fail headings.mistake("there are no colleges below the headings")
  }

  var ranked = List<Entry>(), names = Set<Text>(), ranks = Set<Int>()
  var all_fees: Dollars = 0
  for row in rows {
    if columns.status is none { refuse_ignored_statuses(row, headings, columns) }

    // Even a blank cell too many may be the only sign that a comma has split a number.
    if row.cells.size > headings.cells.size or row.width > headings.width {
      fail row.mistake("there are more cells than headings")
    }

    name = cells.shown_name(new_name(row, edit names))
    rank =
      cells.rank(row.cell(columns.rank.at)) else fail bad_cell(row, columns.rank, cells.rank_rule)
    if not ranks.add(rank) { fail row.mistake("another college has rank {rank} too") }

    college = parse_college(row, name, columns)
    all_fees =
      all_fees.checked_add(college.fee) else fail row.mistake("the fees are too large to add up")
    ranked.push(Entry { rank, line: row.line, college })
  }

  ranked.sort_by(entry => entry.rank)
  check_worths(ranked)
  ranked
}

fn refuse_ignored_statuses(row: Row, headings: Row, columns: Columns) {
  for at, cell in row.cells.first_items(headings.width) {
    if cells.status(cell) is not none and columns.ignores(at) {
      fail row.mistake("\"{cell}\" is a status, so its column should be headed \"status\"")
    }
  }
}

fn check_worths(ranked: [Entry]) {
  for at in 1..ranked.size {
    above = ranked[at - 1].college
    college = ranked[at].college
    if not college.can_follow(above) {
      fail Mistake {
        line: ranked[at].line,
        message: "\"{college.name}\" can't be worth more than \"{above.name}\", which is ranked above it",
      }
    }
  }
}

fn impossible_result(entry: Entry) -> Mistake {
  Mistake {
    line: entry.line,
    message: "the result at \"{entry.college.name}\" is impossible, "
      + "given the chances and any results at the colleges ranked above it",
  }
}

fn parse_college(row: Row, name: Str, columns: Columns) -> College {
  fee = cells.dollars(row.cell(columns.fee.at))
    else fail bad_cell(row, columns.fee, cells.dollars_rule)
  is_required = cells.yes_or_no(row.cell(columns.required.at))
    else fail bad_cell(row, columns.required, cells.yes_or_no_rule)
  worth: Worth? = if columns.worth is some(column) { worth_in(row, column) } else { none }
  status: Status? = if columns.status is some(column) { status_in(row, column) } else { none }

  var prospects = List<Prospect>()
  for pair in columns.prospects {
    prospects.push(Prospect { admit: percent_in(row, pair.admit), aid: percent_in(row, pair.aid) })
  }

  College { name, fee, is_required, worth, status, prospects }
}

fn worth_in(row: Row, column: Column) -> Worth {
  cells.worth(row.cell(column.at)) else fail bad_cell(row, column, cells.worth_rule)
}

// Returns none if the cell is blank.
fn status_in(row: Row, column: Column) -> Status? {
  cell = row.cell(column.at)
  if cell.is_empty() { return none }
  status = cells.status(cell) else fail bad_cell(row, column, cells.status_rule)
  status
}

fn percent_in(row: Row, column: Column) -> Percent {
  cells.percent(row.cell(column.at)) else fail bad_cell(row, column, cells.percent_rule)
}

fn bad_cell(row: Row, column: Column, rule: Str) -> Mistake {
  cell = row.cell(column.at)
  found = if cell.is_empty() { "blank" } else { "\"{cell}\"" }
  row.mistake("\"{column.heading}\" is {found}, and has to be {rule}")
}
