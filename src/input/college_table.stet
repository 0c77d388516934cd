// Reads the file's second table, which has a row for each college.
import ../cells
import ../worksheet { College, Dollars, Prospect, Scenario, Status, Worth }
import ./columns { Column, Headings }
import ./rows { Mistake, Row }

pub data Entry { rank: Int, line: Size, college: College }

// Returns the colleges in the student's order.
pub fn parse(headings: Headings, rows: [Row], scenarios: [Scenario]) -> List<Entry> {
  columns = find_columns(headings, scenarios)
  if rows.is_empty() {
    fail headings.mistake("there are no colleges below the headings")
  }

  var ranked = List<Entry>(), names = Set<Text>(), ranks = Set<Int>()
  var all_fees: Dollars = 0
  for row in rows {
    if columns.status is none { refuse_ignored_statuses(row, columns.ignored) }
    if not headings.cover(row) { fail row.mistake("there are more cells than headings") }

    name = cells.shown_name(row.new_name(edit names))
    rank =
      cells.rank(row.cell(columns.rank.at)) else fail columns.rank.bad_cell(row, cells.rank_rule)
    if not ranks.add(rank) { fail row.mistake("another college has rank {rank} too") }

    college = parse_college(row, name, columns)
    all_fees =
      all_fees.checked_add(college.fee) else fail row.mistake("the fees are too large to add up")
    ranked.push(Entry { rank, line: row.line, college })
  }

  ranked.sort_by(entry => entry.rank)
  check_worths(ranked)
  ranked
}

data ProspectColumns { admit: Column, aid: Column }

data Columns {
  rank: Column,
  fee: Column,
  required: Column,
  worth: Column?,
  status: Column?,
  prospects: List<ProspectColumns>,
  ignored: List<Size>,
}

fn find_columns(take headings: Headings, scenarios: [Scenario]) -> Columns {
  var prospects = List<ProspectColumns>()
  for scenario in scenarios {
    prospects.push(ProspectColumns {
      admit: headings.find("admit {scenario.name}"),
      aid: headings.find("aid {scenario.name}"),
    })
  }

  Columns {
    rank: headings.find("rank"),
    fee: headings.find("fee"),
    required: headings.find("required"),
    worth: headings.find_optional("worth"),
    status: headings.find_optional("status"),
    prospects,
    ignored: headings.remaining(),  // This has to come after every lookup.
  }
}

fn refuse_ignored_statuses(row: Row, ignored: [Size]) {
  for at, cell in row.cells {
    if cells.status(cell) is not none and ignored.has(at) {
      fail row.mistake("\"{cell}\" is a status, so its column should be headed \"status\"")
    }
  }
}

fn parse_college(row: Row, name: Str, columns: Columns) -> College {
  fee = cells.dollars(row.cell(columns.fee.at))
    else fail columns.fee.bad_cell(row, cells.dollars_rule)
  is_required = cells.yes_or_no(row.cell(columns.required.at))
    else fail columns.required.bad_cell(row, cells.yes_or_no_rule)
  worth: Worth? = if columns.worth is some(column) { worth_in(row, column) } else { none }
  status: Status? = if columns.status is some(column) { status_in(row, column) } else { none }

  var prospects = List<Prospect>()
  for pair in columns.prospects {
    prospects.push(Prospect { admit: pair.admit.percent_in(row), aid: pair.aid.percent_in(row) })
  }

  College { name, fee, is_required, worth, status, prospects }
}

fn worth_in(row: Row, column: Column) -> Worth {
  cells.worth(row.cell(column.at)) else fail column.bad_cell(row, cells.worth_rule)
}

// Returns none if the cell is blank.
fn status_in(row: Row, column: Column) -> Status? {
  cell = row.cell(column.at)
  if cell.is_empty() { return none }
  status = cells.status(cell) else fail column.bad_cell(row, cells.status_rule)
  status
}

fn check_worths(ranked: [Entry]) {
  for at in 1..ranked.size {
    above = ranked[at - 1].college
    college = ranked[at].college
    if not college.can_follow(above) {
      fail Mistake {
        line: ranked[at].line,
        message: "\"{college.name}\" can't be worth more than \"{above.name}\", which is ranked above it",
      }
    }
  }
}
