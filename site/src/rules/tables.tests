// The tables that several tests use. Each is flat at 75 dB, except where its comment says.
import ./helpers { rows_of }

pub const flat_table: Text = rows_of(["20 75 / 20000 75"])

// These boom at 60 Hz, by 12 dB and by 2 dB.
pub const boom: Text = rows_of(["20 75 / 40 75 / 60 87 / 90 75 / 20000 75"])
pub const slight_boom: Text = rows_of(["20 75 / 40 75 / 60 77 / 90 75 / 20000 75"])

// These boom there by 6 dB. The first is at 65 dB elsewhere, and the second stops at 300 Hz.
pub const quiet_boom: Text = rows_of(["20 65 / 40 65 / 60 71 / 90 65 / 20000 65"])
pub const bass_only: Text = rows_of(["20 75 / 40 75 / 60 81 / 90 75 / 300 75"])

// These dip for an octave round 200 Hz, by 5 dB and by 3 dB.
pub const wide_dip: Text = rows_of(["20 75 / 100 75 / 140 70 / 280 70 / 400 75 / 20000 75"])
pub const shallow_dip: Text = rows_of(["20 75 / 100 75 / 140 72 / 280 72 / 400 75 / 20000 75"])

// The wide dip, with a notch of 5 dB more at 200 Hz.
pub const notched_dip: Text = rows_of([
  "20 75 / 100 75 / 140 70 / 190 70 / 196 65 / 204 65 / 210 70 / 280 70 / 400 75 / 20000 75",
])

// Five nulls, each 15 dB deep and about a tenth of an octave across.
pub const five_nulls: Text = rows_of([
  "20 75 / 154 75 / 160 60 / 166 75 / 173 75 / 180 60 / 187 75 / 193 75 / 200 60 / 208 75",
  "216 75 / 224 60 / 233 75 / 241 75 / 250 60 / 260 75 / 20000 75",
])

pub const null_frequencies = [160.0, 180.0, 200.0, 224.0, 250.0]

// These rows add a wide dip at 4 kHz to a table that's at 75 dB there.
pub const treble_dip: Text = rows_of(["2000 75 / 4000 70 / 8000 75"])

// A dip of 5 dB round 200 Hz, in which one more row there makes a null.
pub const valley: Text =
  rows_of(["20 75 / 80 75 / 125 70 / 194 70 / 206 70 / 315 70 / 500 75 / 20000 75"])

// A null at 200 Hz, with a wide dip on each side whose boosts would spill onto it.
pub const flanked_null: Text = rows_of([
  "20 75 / 61 75 / 72 68 / 112 68 / 131 75 / 193 75 / 200 58 / 207 75 / 306 75 / 355 68",
  "560 68 / 651 75 / 20000 75",
])

// A null of 20 dB at 200 Hz.
pub const lone_null: Text =
  rows_of(["20 75 / 160 75 / 194 75 / 200 55 / 206 75 / 250 75 / 20000 75"])

// These two stop inside a null, which is at 293 Hz in the first and at 200 Hz in the second.
pub const ends_in_null: Text = rows_of(["20 75 / 125 75 / 190 69 / 285 69 / 293 55 / 300 57.5"])
pub const begins_in_null: Text = rows_of(["200 55 / 206 69 / 315 69 / 500 75 / 20000 75"])

// Two speakers that the room gives the same null, at 200 Hz. The first has a valley round it.
pub const null_in_valley: Text =
  rows_of(["20 75 / 100 75 / 140 70 / 190 70 / 200 55 / 210 70 / 280 70 / 400 75 / 20000 75"])

pub const same_null: Text = rows_of(["20 75 / 190 75 / 200 60 / 210 75 / 20000 75"])

// Two wide dips of 8 dB, at 200 Hz and at 6 kHz.
pub const two_dips: Text =
  rows_of(["20 75 / 100 75 / 200 67 / 400 75 / 3000 75 / 6000 67 / 12000 75 / 20000 75"])
