// How numbers are written on the page.
import ./rules/filter { Filter }
import ./rules/grid { Level, Span }

pub fn frequency(hertz: F64) -> Text {
  if hertz < 99.95 { return "{trimmed(hertz, 1)} Hz" }
  if hertz < 999.5 { return "{hertz.to_fixed(0)} Hz" }
  "{trimmed(hertz / 1000.0, if hertz < 9995.0 { 2 } else { 1 })} kHz"
}

// The grid's points are over 1% apart, so their decimals would only be noise.
pub fn point(at: Int) -> Text { frequency(grid.hertz_at(at).round()) }

pub fn span(range: Span) -> Text { "{point(range.first)} to {point(range.last)}" }

pub fn signed(number: F64) -> Text {
  rounded = number.round_to(1)
  sign = if rounded > 0.0 { "+" } else if rounded < 0.0 { "−" } else { "" }
  "{sign}{rounded.abs().to_fixed(1)}"
}

pub fn change(level: Level) -> Text { "{signed(grid.to_decibels(level))} dB" }

pub fn effect(filter: Filter) -> Text {
  verb = if filter.gain < 0.0 { "Cut" } else { "Boost" }
  place = match filter.shape {
    :peak => "at"
    :low_shelf => "below"
    :high_shelf => "above"
  }

  "{verb} {filter.gain.abs()} dB {place} {frequency(F64(filter.hertz))}"
}

pub fn names(all: [Text]) -> Text {
  quoted = all.map(it => "“{it}”")
  if quoted.size < 2 { return quoted.join("") }
  "{quoted[..quoted.size - 1].join(", ")} and {quoted[quoted.size - 1]}"
}

fn trimmed(number: F64, places: Int) -> Text {
  var text = number.to_fixed(places)
  while text.has('.') and (text.ends_with("0") or text.ends_with(".")) {
    text.truncate(text.size - 1)
  }

  text
}

expect [20.0, 57.4, 99.99, 123.4].map(frequency) == ["20 Hz", "57.4 Hz", "100 Hz", "123 Hz"]
expect [999.7, 2230.0, 16020.0].map(frequency) == ["1 kHz", "2.23 kHz", "16 kHz"]
expect [4260, -4260, -20].map(change) == ["+4.3 dB", "−4.3 dB", "0.0 dB"]
expect names(["A"]) == "“A”" and names(["A", "B", "C"]) == "“A”, “B” and “C”"
