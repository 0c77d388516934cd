// Finds a table's columns by their headings.
import ../cells
import ../worksheet { Percent }
import ./rows { Mistake, Row, without_padding }

// `heading` is spelled as a complaint gives it, which may not be as it was typed.
pub data Column { at: Size, heading: Text }

pub fn Column.percent_in(self, row: Row) -> Percent {
  cells.percent(row.cell(@at)) else fail @bad_cell(row, cells.percent_rule)
}

// `rule` says what the row's cell in this column has to be.
pub fn Column.bad_cell(self, row: Row, rule: Str) -> Mistake {
  cell = row.cell(@at)
  found = if cell.is_empty() { "blank" } else { "\"{cell}\"" }
  row.mistake("\"{@heading}\" is {found}, and has to be {rule}")
}

// A row of headings, as the keys that they're compared by. As with a Row, `keys` ends at the last
// one that isn't blank. `found` has the first column, which holds the names, and each one that has
// been looked up.
pub type Headings { line: Size, pub readonly keys: List<Text>, width: Size, found: Set<Size> }

pub fn Headings.of(row: Row) -> Headings {
  keys = without_padding(row.cells.map(cell => cells.name_key(cell)))
  Headings { line: row.line, keys, width: row.width, found: Set.of([0]) }
}

pub fn Headings.mistake(self, message: Str) -> Mistake { Mistake { line: @line, message } }

pub fn Headings.find(edit self, heading: Str) -> Column {
  @find_optional(heading) else fail @mistake("there's no column \"{heading}\"")
}

pub fn Headings.find_optional(edit self, heading: Str) -> Column? {
  key = cells.name_key(heading)
  at = try @keys.find(key)
  if @keys[at + 1..].has(key) { fail @mistake("there are two columns \"{heading}\"") }

  @found.add(at)
  Column { at, heading }
}

// The positions of the columns that haven't been looked up, including those with blank headings.
pub fn Headings.remaining(self) -> List<Size> {
  all: List<Size> = List.filled_by(@width, at => at)
  all.filter(at => not @found.has(at))
}

// Even a blank cell too many may be the only sign that a comma has split a number.
pub fn Headings.cover(self, row: Row) -> Bool {
  row.cells.size <= @keys.size and row.width <= @width
}
