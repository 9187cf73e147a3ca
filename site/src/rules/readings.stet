// Reads a pasted table of loudness by frequency, as measuring programs and spreadsheets write one.

pub data Reading { hertz: F64, decibels: F64 }

// `skipped` has the numbers of the lines that look like data but couldn't be read. `odd_line` is
// the number of the first row that hasn't the usual count of filled columns, and may be misread.
pub data Readings { rows: List<Reading> = [], skipped: List<Int> = [], odd_line: Int? = none }

// No measurement comes near this, so a bigger number means that the columns are something else.
const most_decibels = 300.0

data Cells { frequency: Text, loudness: Text }

// The first column is the frequency and the second is the loudness. Any others are ignored.
pub fn parse(text: Str) -> Readings {
  lines = text.replace("\r\n", "\n").replace("\r", "\n").lines().map(line => tidy(line))
  has_decimal_commas =
    lines.any(line => shows_decimal_comma(line) and read_line(line, true) is not none)
  var found = Readings {}
  for index, line in lines {
    if read_line(line, has_decimal_commas) is some(reading) {
      found.rows.push(reading)
    } else if starts_like_number(line) or (not found.rows.is_empty() and not is_remark(line)) {
      found.skipped.push(index + 1)
    }
  }

  found
}

// A comma beside a quote is between two cells, where any other may be inside a number.
fn tidy(line: Str) -> Text {
  plain = line.lower_ascii().replace("\u{feff}", "").replace("−", "-").replace("\u{a0}", " ")
  unquoted = plain.replace(`",`, "\t").replace(`,"`, "\t").replace(`"`, "")
  unquoted.replace(" khz", "k").replace("hz", "").replace("db", "").trim()
}

fn starts_like_number(line: Str) -> Bool { not line.is_empty() and line[0].is_digit() }

fn is_remark(line: Str) -> Bool { line.is_empty() or line[0] is '*' | '#' | ';' | '/' }

fn cells_of(line: Str) -> Cells? {
  parts = if line.has('\t') {
    line.split('\t').list()
  } else if line.has(';') {
    line.split(';').list()
  } else if line.contains(", ") {
    line.split_text(", ").list()
  } else if line.has(' ') and not line.contains(" ,") {
    line.words().list()
  } else {
    line.split(',').list()
  }

  [frequency, loudness, ..] = parts else return none
  Cells { frequency: frequency.trim(), loudness: loudness.trim() }
}

// "1,000" could be one or a thousand, so it's a thousand unless some other number settles it.
fn shows_decimal_comma(line: Str) -> Bool {
  cells = cells_of(line) else return false
  cells.loudness.has(',')
    or (cells.frequency.has(',') and not may_mark_thousands(cells.frequency, ','))
}

// Whether `mark` is followed by just three digits, in a frequency that's under 100,000 Hz.
fn may_mark_thousands(frequency: Str, mark: u8) -> Bool {
  (whole, some(rest)) = frequency.bytes.cut(mark) else return false
  digit_count = rest.find_where(it => not it.is_digit()) else rest.size
  whole.size <= 2 and digit_count == 3 and not rest.ends_with("k")
}

fn read_line(line: Str, has_decimal_commas: Bool) -> Reading? {
  cells = try cells_of(line)
  comma = if has_decimal_commas { "." } else { "" }
  dot = if has_decimal_commas and may_mark_thousands(cells.frequency, '.') { "" } else { "." }
  hertz = try read_hertz(cells.frequency.replace(".", dot).replace(",", comma))
  decibels = try cells.loudness.replace(",", comma).to_float()
  if not (hertz.is_finite() and hertz >= 0.0 and decibels.abs() <= most_decibels) { return none }
  Reading { hertz, decibels }
}

fn read_hertz(cell: Str) -> F64? {
  thousands = cell.strip_suffix("k") else return cell.to_float()
  (try thousands.to_float()) * 1000.0
}
