// Reads a worksheet from CSV, which has a table of scenarios and then a table of colleges.
import ./cells
import ./input/college_table { Entry }
import ./input/columns { Headings }
import ./input/rows { Mistake, Row, read_rows }
import ./input/scenario_table
import ./results
import ./worksheet { Worksheet }

pub fn parse(text: Str) -> Worksheet {
  rows = read_rows(text)
  split = rows.find_where(starts_colleges) else fail Mistake {
    line: none,
    message: "there's no row of headings that begins with \"college\"",
  }

  scenarios = scenario_table.parse(rows[..split])
  ranked = college_table.parse(Headings.of(rows[split]), rows[split + 1..], scenarios)
  sheet = Worksheet { scenarios, colleges: ranked.map(entry => entry.college) }
  if results.first_impossible(sheet) is some(at) { fail impossible_result(ranked[at]) }

  sheet
}

// A row such as "college,50" is a scenario with that name, and not the second table's headings.
fn starts_colleges(row: Row) -> Bool {
  is_scenario = row.cells.size == 2 and cells.percent(row.cell(1)) is not none
  cells.name_key(row.cell(0)) == "college" and not is_scenario
}

fn impossible_result(entry: Entry) -> Mistake {
  Mistake {
    line: entry.line,
    message: "the result at \"{entry.college.name}\" is impossible, "
      + "given the chances and any results at the colleges ranked above it",
  }
}
