// Reads a pasted table of loudness by frequency, as measuring programs and spreadsheets write one.
import ./columns { Separator, row_at }

pub data Reading { hertz: F64, decibels: F64 }

// `skipped` has the numbers of the lines that look like data but couldn't be read. `odd_line` is
// the number of the first row that hasn't the usual count of filled columns, and may be misread.
pub data Readings { rows: List<Reading> = [], skipped: List<Int> = [], odd_line: Int? = none }

// No measurement comes near this, so a bigger number means that the columns are something else.
const most_decibels = 300.0

data Cells { frequency: Text, loudness: Text, filled: Int }

// `text` has lost its quotes, and `cells` is none unless it begins with a frequency and a loudness.
data Line { number: Int, text: Text, cells: Cells? }

// A row that was read, by the number of its line and how many columns it fills.
data Layout { line: Int, filled: Int }

// The first column is the frequency and the second is the loudness. Any others are ignored.
pub fn parse(text: Str) -> Readings {
  tidied = text.replace("\r\n", "\n").replace("\r", "\n").lines().map(line => tidy(line))
  lines = lines_of(tidied.join("\n"))
  has_decimal_commas = lines.any(line => {
    line.cells is some(cells) and shows_decimal_comma(cells) and read_cells(cells, true) is not none
  })

  var found = Readings {}, layouts = List<Layout>()
  for line in lines {
    if line.cells is some(cells) and read_cells(cells, has_decimal_commas) is some(reading) {
      found.rows.push(reading)
      layouts.push(Layout { line: line.number, filled: cells.filled })
    } else if starts_like_number(line.text)
        or (not found.rows.is_empty() and not is_remark(line.text)) {
      found.skipped.push(line.number)
    }
  }

  found.odd_line = first_odd_line(layouts)
  found
}

// The usual count of columns is the commonest, or the smallest of those if there's a tie.
fn first_odd_line(layouts: [Layout]) -> Int? {
  claim (result is none) == (every layout in layouts { layout.filled == layouts[0].filled })

  var tally = Map<Int, Int>()
  for layout in layouts { tally.get_or_insert(layout.filled, 0) += 1 }
  usual = try layouts.min_by(it => (-tally[it.filled], it.filled))
  layouts.first_where(it => it.filled != usual.filled)?.line
}

fn tidy(line: Str) -> Text {
  plain = line.lower_ascii().replace("\u{feff}", "").replace("−", "-").replace("\u{a0}", " ")
  bare = plain.replace(" khz", "k").replace("hz", "").replace("db", "")

  // A comma at the end comes before a blank cell, and is no decimal mark.
  bare.trim().strip_suffix(",") else bare.trim()
}

// A line takes in those below it while it's inside a quoted cell.
fn lines_of(text: Str) -> List<Line> {
  var lines = List<Line>(), start = 0, number = 1
  while start < text.size {
    first_line = text[start..].cut('\n').0
    var line = Line { number, text: first_line.replace(`"`, "").trim(), cells: none }
    var end = start + first_line.size
    if Separator.all.first_where(it => gives_reading(first_line, it)) is some(separator) {
      row = row_at(text, start, separator)
      (line.cells, end) = (cells_of(row.cells), row.end)
    } else if not is_remark(first_line) {
      // A heading or a damaged row doesn't show its separator.
      for separator in Separator.all { end = max(end, row_at(text, start, separator).end) }
    }

    lines.push(line)
    number += 1 + text.bytes[start..end].count(it => it == '\n')
    start = end + 1
  }

  lines
}

// Whether a separator splits off a frequency and a loudness. Later columns may hold any of the
// others, so that a line has one says nothing.
fn gives_reading(line: Str, separator: Separator) -> Bool {
  if not line.contains(separator.mark) { return false }
  parts = row_at(line, 0, separator).cells
  cells = cells_of(parts) else return false

  // A comma is between two columns if a frequency would have two inside it, or if it's beside a
  // space.
  inside = cells.frequency.strip_suffix(",") else cells.frequency
  if inside.bytes.count(it => it == ',') > 1 { return false }
  if separator is :space | :comma_and_space
      and parts[..2].any(it => it.starts_with(",") or it.ends_with(",")) {
    return false
  }

  // In `20,75, "12,5"`, whoever quoted the second comma would have quoted a frequency's too.
  if cells.frequency.has(',')
      and cells.loudness.has(',')
      and line.starts_with(cells.frequency + `, "`) {
    return false
  }

  // In "1 000 ; 72", the space marks thousands. Such a row is skipped, and not read as 1 Hz.
  if separator == :space
      and may_mark_thousands(parts[..2].join(" "), ' ')
      and parts.get(2)?.bytes.first() is some('\t' | ';' | ',') {
    return false
  }

  read_cells(cells, shows_decimal_comma(cells)) is not none
}

fn starts_like_number(line: Str) -> Bool { not line.is_empty() and line[0].is_digit() }

fn is_remark(line: Str) -> Bool { not is_filled(line) or line[0] is '*' | '#' | ';' | '/' }

fn cells_of(parts: [Text]) -> Cells? {
  [frequency, loudness, ..] = parts else return none
  Cells { frequency, loudness, filled: parts.count(it => is_filled(it)) }
}

// Tidying leaves a "k" of a lone kHz, and blank cells may leave their commas.
fn is_filled(cell: Str) -> Bool { cell.bytes.any(it => it is not (' ' | ',' | 'k')) }

// "1,000" could be one or a thousand, so it's a thousand unless some other number settles it.
fn shows_decimal_comma(cells: Cells) -> Bool {
  cells.loudness.has(',')
    or (cells.frequency.has(',') and not may_mark_thousands(cells.frequency, ','))
}

// Whether `mark` is followed by just three digits, in a frequency that's under 100,000 Hz.
fn may_mark_thousands(frequency: Str, mark: u8) -> Bool {
  (whole, some(rest)) = frequency.bytes.cut(mark) else return false
  digit_count = rest.find_where(it => not it.is_digit()) else rest.size
  whole.size <= 2 and digit_count == 3 and not rest.ends_with("k")
}

fn read_cells(cells: Cells, has_decimal_commas: Bool) -> Reading? {
  comma = if has_decimal_commas { "." } else { "" }
  dot = if has_decimal_commas and may_mark_thousands(cells.frequency, '.') { "" } else { "." }
  hertz = try read_hertz(cells.frequency.replace(".", dot).replace(",", comma))
  decibels = try cells.loudness.replace(",", comma).to_float()
  if not (hertz.is_finite() and hertz >= 0.0 and decibels.abs() <= most_decibels) { return none }
  Reading { hertz, decibels }
}

fn read_hertz(cell: Str) -> F64? {
  thousands = cell.strip_suffix("k") else return cell.to_float()
  (try thousands.to_float()) * 1000.0
}
