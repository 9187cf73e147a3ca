// The units that a table may write beside its numbers.

// A frequency in kilohertz may be written as "1k", so that counts as a unit too.
const kilo = "k"

// Drops "hz" and "db" from text that's in lower case, and writes "1 khz" as "1k".
pub fn shortened(text: Str) -> Text {
  text.replace(" khz", kilo).replace("hz", "").replace("db", "")
}

// The rest take text that has been shortened.

pub fn is_unit(byte: u8) -> Bool { byte == kilo[0] }

pub fn is_in_kilohertz(frequency: Str) -> Bool { frequency.ends_with(kilo) }

pub fn read_hertz(frequency: Str) -> F64? {
  thousands = frequency.strip_suffix(kilo) else return frequency.to_float()
  (try thousands.to_float()) * 1000.0
}
