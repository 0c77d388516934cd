// Reads the file's first table, which has the scenarios and their chances.
import ../worksheet { Percentage, Scenario, certain }
import ./columns { Column, Headings }
import ./rows { Mistake, Row }

// The rows begin with the headings.
pub fn parse(rows: [Row]) -> List<Scenario> {
  if rows.is_empty() or Headings.of(rows[0]).keys.join(",") != "scenario,chance" {
    fail Mistake { line: none, message: "the file has to begin with the headings scenario,chance" }
  }

  chances = Column { at: 1, heading: "chance" }
  var scenarios = List<Scenario>(), names = Set<Text>()
  for row in rows[1..] {
    if row.cells.size > 2 { fail row.mistake("a scenario has just a name and a chance") }
    name = row.new_name(edit names)
    scenarios.push(Scenario { name, chance: chances.percent_in(row) })
  }

  total = scenarios.sum(scenario => scenario.chance.units)
  if total != certain {
    fail rows[0].mistake("the scenarios' chances total {Percentage.units(total)}%, not 100%")
  }

  scenarios
}
