// Decides what the commas, points and spaces among a table's numbers mean.
import ./columns { Row }
import ./units

pub type Comma = divides_columns | marks_decimals | marks_thousands

// What the commas in a row's frequency and loudness mean, going by that row alone. "1,000" could be
// one or a thousand, so it's a thousand unless some other number settles it, as in a row with none.
pub fn comma_in(row: Row) -> Comma {
  (frequency, loudness) = (row.frequency(), row.loudness())

  // A number has one comma at most, and no space beside it.
  has_two = without_last_comma(frequency).bytes.count(it => it == ',') > 1
  is_beside_space = row.separator is :space | :comma_and_space
    and [frequency, loudness].any(it => it.starts_with(",") or it.ends_with(","))

  // In `20,75, "12,5"`, whoever quoted the second number's comma would have quoted the first's too.
  lacks_quotes =
    frequency.has(',') and loudness.has(',') and row.text.starts_with(frequency + `, "`)

  if has_two or is_beside_space or lacks_quotes { return :divides_columns }
  is_decimal = loudness.has(',') or (frequency.has(',') and not may_mark_thousands(frequency, ','))
  if is_decimal { :marks_decimals } else { :marks_thousands }
}

// A comma at the end comes before a blank cell, and is no part of a number.
pub fn without_last_comma(text: Str) -> Str { text.strip_suffix(",") else text }

// Whether the row was split at a space that marks thousands. In "1 000 ; 72", the separator that
// follows gives that away.
pub fn is_split_at_thousands(row: Row) -> Bool {
  row.separator == :space
    and row.cells.get(2)?.bytes.first() is some('\t' | ';' | ',')
    and may_mark_thousands("{row.frequency()} {row.loudness()}", ' ')
}

// These two write a number with a decimal point, and with no mark for thousands.
pub fn plain_frequency(cell: Str, comma: Comma) -> Text {
  is_grouped_by_point = comma == :marks_decimals and may_mark_thousands(cell, '.')
  plain_number(if is_grouped_by_point { cell.replace(".", "") } else { cell }, comma)
}

pub fn plain_number(cell: Str, comma: Comma) -> Text {
  cell.replace(",", if comma == :marks_decimals { "." } else { "" })
}

// Whether `mark` is followed by just three digits, in a frequency that's under 100,000 Hz.
fn may_mark_thousands(frequency: Str, mark: u8) -> Bool {
  (whole, some(rest)) = frequency.bytes.cut(mark) else return false
  digit_count = rest.find_where(it => not it.is_digit()) else rest.size
  whole.size <= 2 and digit_count == 3 and not units.is_in_kilohertz(frequency)
}

// What blank cells leave behind, where they weren't split apart.
pub fn is_filler(byte: u8) -> Bool { byte is ' ' | ',' }
