// Splits a table's rows into cells. A quoted cell is one cell, whatever it holds.
//
// The csv library needs one separator for a whole file, which a pasted table may not have.

// If a row can be split by several of these, the first wins.
pub table Separator | mark: Str {
  tab               | "\t"
  semicolon         | ";"
  comma_and_space   | ", "
  space             | " "
  comma             | ","
}

// `text` is the row as it was written, and its cells have lost their quotes.
pub data Row { text: Str, separator: Separator, cells: List<Str> } where cells.size >= 2

pub fn Row.frequency(self) -> Str { @cells[0] }

pub fn Row.loudness(self) -> Str { @cells[1] }

// Splits the text of one row, unless that gives fewer than two cells.
pub fn split(text: Str, separator: Separator) -> Row? {
  var cells = List<Str>(), start = 0
  loop {
    (first, end) = cell_at(text, start, separator)
    cells.push(
      unquoted(if separator == :space { text[first..end] } else { text[first..end].trim() })
    )
    if ends_line(text, end) { break }
    start = end + separator.mark.size
  }

  if cells.size >= 2 { Row { text, separator, cells } } else { none }
}

// Where the first row of `text` ends. It takes in the lines below while it's inside a quoted cell.
pub fn row_end(text: Str, separator: Separator) -> Int {
  var end = cell_at(text, 0, separator).1
  while not ends_line(text, end) { end = cell_at(text, end + separator.mark.size, separator).1 }
  end
}

// Where the next cell begins and ends.
fn cell_at(text: Str, start: Int, separator: Separator) -> (Int, Int) {
  var first = start
  while text.bytes.get(first) is some(byte) and separator.is_padding(byte) { first += 1 }
  var end = closing_quote(text, first, separator) else first
  while not ends_cell(text, end, separator) { end += 1 }
  (first, end)
}

// Among spaces, a tab shows that the row was split wrongly, so it stays in its cell.
fn Separator.is_padding(self, byte: u8) -> Bool {
  byte == ' ' or (byte == '\t' and self is not (:tab | :space))
}

fn ends_line(text: Str, at: Int) -> Bool { at == text.size or text[at] == '\n' }

fn ends_cell(text: Str, at: Int, separator: Separator) -> Bool {
  ends_line(text, at) or text.bytes[at..].starts_with(separator.mark)
}

// Where the quote at `opening` is closed, unless there's none or it's a stray.
fn closing_quote(text: Str, opening: Int, separator: Separator) -> Int? {
  if text.bytes.get(opening) != '"' { return none }
  var at = opening + 1
  loop {
    at += try text.bytes[at..].find('"')
    if text.bytes.get(at + 1) != '"' { break }
    at += 2
  }

  // A stray quote would swallow the rows below it, so a cell that has several lines has to end
  // with its quote. Two quotes that each stand alone are ditto marks.
  inside = text[opening + 1..at]
  is_ditto = inside.starts_with("\n") and inside.ends_with(separator.mark)
  if inside.has('\n') and (is_ditto or not ends_cell(text, at + 1, separator)) { none } else { at }
}

fn unquoted(cell: Str) -> Str {
  inside = cell.strip_prefix(`"`) else return cell
  (inside.strip_suffix(`"`) else inside).trim()
}
