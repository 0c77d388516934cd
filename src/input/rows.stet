// Splits a file's text into rows of cells.
import csv
import unicode
import ../cells
import ./ditto_marks

// A mistake in the file. It has no line if it's about the file as a whole.
pub data Mistake { line: Size?, message: Text }

// `cells` ends at the last one that isn't blank, and `width` counts the blank ones after it too.
pub data Row { line: Size, cells: List<Text>, width: Size }

pub fn Row.mistake(self, message: Str) -> Mistake { Mistake { line: @line, message } }

// A row may leave off its last cells, which are then blank.
pub fn Row.cell(self, column: Size) -> Str {
  if column < @cells.size { @cells[column] } else { "" }
}

// Every row begins with a name or a heading, which is blank even if it has invisible characters.
fn Row.is_blank(self) -> Bool { @cells.size <= 1 and cells.name_key(@cell(0)).is_empty() }

// The name in the first cell, which no earlier row of the table may have. `taken` has their keys.
pub fn Row.new_name(self, edit taken: Set<Text>) -> Text {
  name = @cell(0)
  key = cells.name_key(name)
  if key.is_empty() { fail @mistake("the name is blank") }
  if not taken.add(key) {
    fail @mistake("\"{cells.shown_name(name)}\" is listed twice")
  }

  name
}

// Drops the blank cells and rows that a spreadsheet pads its tables with.
pub fn read_rows(text: Str) -> List<Row> {
  repaired = repair(text)
  if ditto_marks.first_line(repaired) is some(line) {
    fail Mistake { line, message: ditto_marks.complaint }
  }

  var reader = csv.reader(repaired, ','), rows = List<Row>()
  while reader.next() catch e { fail Mistake { line: e.line, message: "{e.kind.message()}" } } {
    trimmed: List<Text> = reader.row.map(cell => "{unicode.trim(cell)}")
    row = Row { line: reader.line, cells: without_padding(trimmed), width: trimmed.size }
    if not row.is_blank() { rows.push(row) }
  }

  rows
}

pub fn without_padding(texts: [Text]) -> List<Text> {
  last = texts.find_last_where(text => not text.is_empty()) else return []
  texts[..last + 1]
}

// Returns strict CSV with a line feed at the end of every line, since lines are counted by those.
// csv.repair leaves a lone carriage return as it is if it's between quotes.
fn repair(text: Str) -> Text {
  strict = csv.repair(text, ',', csv.Leniency { trim_around_quotes: true, allow_lone_cr: true })
  strict.split_text("\r\n").map(piece => piece.replace("\r", "\n")).join("\r\n")
}
