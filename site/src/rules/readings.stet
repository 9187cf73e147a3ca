// Reads a pasted table of loudness by frequency, as measuring programs and spreadsheets write one.
import ./columns { Row, Separator }
import ./punctuation { Comma, comma_in }
import ./units

pub data Reading { hertz: F64, decibels: F64 }

// `skipped` has the numbers of the lines that look like data but couldn't be read. `odd_line` is
// the number of the first row that hasn't the usual count of filled columns, and may be misread.
pub data Readings { rows: List<Reading> = [], skipped: List<Int> = [], odd_line: Int? = none }

// No measurement comes near this, so a bigger number means that the columns are something else.
const most_decibels = 300.0

// A row, a heading or a remark, by the number and the text of the line that it starts on. `row` is
// none unless that line gives a frequency and a loudness.
data Entry { line_number: Int, line: Str, row: Row? }

// A row that was read, by the number of its line and how many columns it fills.
data Layout { line: Int, filled: Int }

// The first column is the frequency and the second is the loudness. Any others are ignored.
pub fn parse(text: Str) -> Readings {
  tidied = tidy(text)
  entries = entries_of(tidied)

  // One decimal comma settles what a comma means in the whole table.
  comma: Comma = if entries.any(it => it.row is some(row) and has_decimal_comma(row)) {
    :marks_decimals
  } else {
    :marks_thousands
  }

  var found = Readings {}, layouts = List<Layout>()
  for entry in entries {
    if entry.row is some(row) and read(row, comma) is some(reading) {
      found.rows.push(reading)
      layouts.push(Layout { line: entry.line_number, filled: row.cells.count(is_filled) })
    } else if looks_like_data(entry.line, follows_a_row: not found.rows.is_empty()) {
      found.skipped.push(entry.line_number)
    }
  }

  found.odd_line = first_odd_line(layouts)
  found
}

// Leaves one way to write each letter, sign, unit and line break.
fn tidy(text: Str) -> Text {
  lines = text.replace("\r\n", "\n").replace("\r", "\n").lines().map(line => {
    plain = line.lower_ascii().replace("\u{feff}", "").replace("−", "-").replace("\u{a0}", " ")
    Text(punctuation.without_last_comma(units.shortened(plain).trim()))
  })

  lines.join("\n")
}

fn entries_of(text: Str) -> List<Entry> {
  var entries = List<Entry>(), start = 0, line_number = 1
  while start < text.size {
    line = text[start..].cut('\n').0
    var row = row_of(line)
    whole = text[start..start + entry_size(text[start..], line, row?.separator)]
    if whole.size > line.size and row?.separator is some(separator) {
      row = columns.split(whole, separator)
    }

    entries.push(Entry { line_number, line, row })
    line_number += 1 + whole.bytes.count(it => it == '\n')
    start += whole.size + 1
  }

  entries
}

// How much of `text` belongs with its first `line`, since a quoted cell may have several.
fn entry_size(text: Str, line: Str, separator: Separator?) -> Int {
  if not line.has('"') { return line.size }
  if separator is some(known) { return columns.row_end(text, known) }
  if is_remark(line) { return line.size }

  // A heading or a damaged row doesn't show its separator.
  Separator.all.map(it => columns.row_end(text, it)).max() else panic("there are several")
}

// Splits a line at the first separator that's right for it. Later columns may hold any of the
// others, so that a line has one says nothing.
fn row_of(line: Str) -> Row? {
  for separator in Separator.all {
    if not line.contains(separator.mark) { continue }
    if columns.split(line, separator) is some(row) and begins_with_two_numbers(row) { return row }
  }

  none
}

// A row is split rightly if each of its first two cells is just one number. That rules out two
// columns that were left together, and one number that was cut apart.
fn begins_with_two_numbers(row: Row) -> Bool {
  comma = comma_in(row)
  comma != :divides_columns
    and not punctuation.is_split_at_thousands(row)
    and read(row, comma) is not none
}

fn has_decimal_comma(row: Row) -> Bool {
  comma_in(row) == :marks_decimals and read(row, :marks_decimals) is not none
}

fn read(row: Row, comma: Comma) -> Reading? {
  hertz = try units.read_hertz(punctuation.plain_frequency(row.frequency(), comma))
  decibels = try punctuation.plain_number(row.loudness(), comma).to_float()
  if not (hertz.is_finite() and hertz >= 0.0 and decibels.abs() <= most_decibels) { return none }
  Reading { hertz, decibels }
}

// Above the first row, a line that doesn't start with a digit is taken for a heading.
fn looks_like_data(line: Str, follows_a_row: Bool) -> Bool {
  unquoted = line.replace(`"`, "")
  bare = unquoted.trim()
  not is_remark(bare) and (follows_a_row or bare[0].is_digit())
}

fn is_remark(line: Str) -> Bool { not is_filled(line) or line[0] is '*' | '#' | ';' | '/' }

// Punctuation and units fill no cell by themselves.
fn is_filled(cell: Str) -> Bool {
  not cell.bytes.all(it => punctuation.is_filler(it) or units.is_unit(it))
}

// The usual count of columns is the commonest, or the smallest of those if there's a tie.
fn first_odd_line(layouts: [Layout]) -> Int? {
  claim (result is none) == (every layout in layouts { layout.filled == layouts[0].filled })

  var tally = Map<Int, Int>()
  for layout in layouts { tally.get_or_insert(layout.filled, 0) += 1 }
  usual = try layouts.min_by(it => (-tally[it.filled], it.filled))
  layouts.first_where(it => it.filled != usual.filled)?.line
}
