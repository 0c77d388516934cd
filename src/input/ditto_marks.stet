// Finds ditto marks. A lone `"` opens a quoted cell, which takes in the rows down to the next one.
import unicode

pub const complaint = "a cell begins with a quotation mark and then a comma or a line break. "
  + "If that's a ditto mark, write out what it stands for"

// The line on which the first row with a ditto mark begins, in strict CSV. This goes by the text
// and not by its cells, since marks that don't pair up leave no cell to look at.
pub fn first_line(text: Str) -> Size? {
  var line = 1, row_line = 1, is_quoted = false, previous: u8 = '\n'
  body = text.trim_prefix("\u{feff}")
  for at, byte in body.bytes {
    if byte == '"' {
      starts_cell = not is_quoted and previous is ',' | '\n'
      if starts_cell and begins_with_cell_end(body[at + 1..]) { return row_line }
      is_quoted = not is_quoted
    } else if byte == '\n' {
      line += 1
      if not is_quoted { row_line = line }
    }

    previous = byte
  }

  none
}

fn begins_with_cell_end(text: Str) -> Bool {
  (spaces, rest) = unicode.split_prefix_where(text, char => char.is_space())
  spaces.has('\n') or spaces.has('\r') or rest.starts_with(",")
}
