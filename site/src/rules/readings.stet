// Reads a pasted table of loudness by frequency, as measuring programs and spreadsheets write one.

pub data Reading { hertz: F64, decibels: F64 }

// `skipped` has the numbers of the lines that look like data but couldn't be read. `odd_line` is
// the number of the first row that hasn't the usual count of filled columns, and may be misread.
pub data Readings { rows: List<Reading> = [], skipped: List<Int> = [], odd_line: Int? = none }

// No measurement comes near this, so a bigger number means that the columns are something else.
const most_decibels = 300.0

data Cells { frequency: Text, loudness: Text, filled: Int }

// A row that was read, by the number of its line and how many columns it fills.
data Layout { line: Int, filled: Int }

// The first column is the frequency and the second is the loudness. Any others are ignored.
pub fn parse(text: Str) -> Readings {
  lines = text.replace("\r\n", "\n").replace("\r", "\n").lines().map(line => tidy(line))
  has_decimal_commas = lines.any(line => {
    cells_of(line) is some(cells)
      and shows_decimal_comma(cells)
      and read_cells(cells, true) is not none
  })

  var found = Readings {}, layouts = List<Layout>()
  for index, line in lines {
    if cells_of(line) is some(cells) and read_cells(cells, has_decimal_commas) is some(reading) {
      found.rows.push(reading)
      layouts.push(Layout { line: index + 1, filled: cells.filled })
    } else if starts_like_number(line) or (not found.rows.is_empty() and not is_remark(line)) {
      found.skipped.push(index + 1)
    }
  }

  found.odd_line = first_odd_line(layouts)
  found
}

// The usual count of columns is the commonest, or the smallest of those if there's a tie.
fn first_odd_line(layouts: [Layout]) -> Int? {
  claim (result is none) == (every layout in layouts { layout.filled == layouts[0].filled })

  var tally = Map<Int, Int>()
  for layout in layouts { tally.get_or_insert(layout.filled, 0) += 1 }
  usual = try layouts.min_by(it => (-tally[it.filled], it.filled))
  layouts.first_where(it => it.filled != usual.filled)?.line
}

// A comma beside a quote is between two cells, where any other may be inside a number.
fn tidy(line: Str) -> Text {
  plain = line.lower_ascii().replace("\u{feff}", "").replace("−", "-").replace("\u{a0}", " ")
  unquoted = plain.replace(`",`, "\t").replace(`,"`, "\t").replace(`"`, "")
  unquoted.replace(" khz", "k").replace("hz", "").replace("db", "").trim()
}

fn starts_like_number(line: Str) -> Bool { not line.is_empty() and line[0].is_digit() }

fn is_remark(line: Str) -> Bool { line.is_empty() or line[0] is '*' | '#' | ';' | '/' }

fn cells_of(line: Str) -> Cells? {
  parts = if line.has('\t') {
    line.split('\t').list()
  } else if line.has(';') {
    line.split(';').list()
  } else if line.contains(", ") {
    line.split_text(", ").list()
  } else if line.has(' ') and not line.contains(" ,") {
    line.words().list()
  } else {
    line.split(',').list()
  }

  [frequency, loudness, ..] = parts else return none
  Cells { frequency: frequency.trim(), loudness: loudness.trim(), filled: parts.count(is_filled) }
}

// Tidying leaves a "k" of a lone kHz, and a comma of a blank cell at the line's end.
fn is_filled(cell: Str) -> Bool { cell.bytes.any(it => it is not (' ' | ',' | 'k')) }

// "1,000" could be one or a thousand, so it's a thousand unless some other number settles it.
fn shows_decimal_comma(cells: Cells) -> Bool {
  cells.loudness.has(',')
    or (cells.frequency.has(',') and not may_mark_thousands(cells.frequency, ','))
}

// Whether `mark` is followed by just three digits, in a frequency that's under 100,000 Hz.
fn may_mark_thousands(frequency: Str, mark: u8) -> Bool {
  (whole, some(rest)) = frequency.bytes.cut(mark) else return false
  digit_count = rest.find_where(it => not it.is_digit()) else rest.size
  whole.size <= 2 and digit_count == 3 and not rest.ends_with("k")
}

fn read_cells(cells: Cells, has_decimal_commas: Bool) -> Reading? {
  comma = if has_decimal_commas { "." } else { "" }
  dot = if has_decimal_commas and may_mark_thousands(cells.frequency, '.') { "" } else { "." }
  hertz = try read_hertz(cells.frequency.replace(".", dot).replace(",", comma))
  decibels = try cells.loudness.replace(",", comma).to_float()
  if not (hertz.is_finite() and hertz >= 0.0 and decibels.abs() <= most_decibels) { return none }
  Reading { hertz, decibels }
}

fn read_hertz(cell: Str) -> F64? {
  thousands = cell.strip_suffix("k") else return cell.to_float()
  (try thousands.to_float()) * 1000.0
}
