import ./bank { Bank }
import ./filter { Filter }
import ./gain_step { GainStep }
import ./measurement { Measurement }
import ./readings
import ./seats { Seats }

// Filters past the 32nd are left out.
pub fn bank_of(filters: [Filter], step: GainStep = :tenth) -> Bank {
  var bank = Bank(32, step: step)
  for filter in filters { _ = bank.add(filter) }
  bank
}

pub fn measure(text: Str) -> Measurement { Measurement("Test", readings.parse(text).rows) }

// Five nulls, each 15 dB deep and about a tenth of an octave across.
pub const five_nulls: Text = rows_of([
  "20 75 / 154 75 / 160 60 / 166 75 / 173 75 / 180 60 / 187 75 / 193 75 / 200 60 / 208 75",
  "216 75 / 224 60 / 233 75 / 241 75 / 250 60 / 260 75 / 20000 75",
])

pub const null_frequencies = [160.0, 180.0, 200.0, 224.0, 250.0]

// These rows add a wide dip at 4 kHz to a table that's at 75 dB there.
pub const treble_dip: Text = rows_of(["2000 75 / 4000 70 / 8000 75"])

pub const valley: Text =
  rows_of(["20 75 / 80 75 / 125 70 / 194 70 / 206 70 / 315 70 / 500 75 / 20000 75"])

// A null at 200 Hz, with a wide dip on each side whose boosts would spill onto it.
pub const flanked_null: Text = rows_of([
  "20 75 / 61 75 / 72 68 / 112 68 / 131 75 / 193 75 / 200 58 / 207 75 / 306 75 / 355 68",
  "560 68 / 651 75 / 20000 75",
])

pub const lone_null: Text =
  rows_of(["20 75 / 160 75 / 194 75 / 200 55 / 206 75 / 250 75 / 20000 75"])

// These two stop inside a null, which is at 293 Hz in the first and at 200 Hz in the second.
pub const ends_in_null: Text = rows_of(["20 75 / 125 75 / 190 69 / 285 69 / 293 55 / 300 57.5"])
pub const begins_in_null: Text = rows_of(["200 55 / 206 69 / 315 69 / 500 75 / 20000 75"])

// Two speakers that the room gives the same null, at 200 Hz. The first has a valley round it.
pub const null_in_valley: Text =
  rows_of(["20 75 / 100 75 / 140 70 / 190 70 / 200 55 / 210 70 / 280 70 / 400 75 / 20000 75"])

pub const same_null: Text = rows_of(["20 75 / 190 75 / 200 60 / 210 75 / 20000 75"])

// The tables of the tickets on seats and on gain steps, by their letters.
pub table seat_table(letter: Str) -> Str {
  "A"  => "20 75 / 40 75 / 60 87 / 90 75 / 20000 75"
  "B"  => "20 65 / 40 65 / 60 71 / 90 65 / 20000 65"
  "C"  => "20 75 / 40 75 / 60 77 / 90 75 / 20000 75"
  "D"  => "20 75 / 20000 75"
  "E"  => "20 75 / 100 75 / 140 70 / 280 70 / 400 75 / 20000 75"
  "F"  => "20 75 / 100 75 / 140 70 / 190 70 / 196 65 / 204 65 / 210 70 / 280 70 / 400 75 / 20000 75"
  "G"  => "20 75 / 40 75 / 60 81 / 90 75 / 300 75"
  "H"  => "20 75 / 100 75 / 140 72 / 280 72 / 400 75 / 20000 75"
  else => letter
}

// A seat is given by its letter, or else by its rows, and is named after that.
pub fn seat(letter: Str) -> Measurement {
  Measurement { ..measure(rows_of([seat_table(letter)])), name: letter }
}

pub fn seats_of(measurements: [Measurement]) -> Seats {
  var seats = Seats(measurements[0])
  for measurement in measurements[1..] {
    if not seats.add(measurement) { panic("{measurement.name} was refused") }
  }

  seats
}

pub fn rows_of(lines: [Str]) -> Text { lines.join("\n").replace(" / ", "\n") + "\n" }
