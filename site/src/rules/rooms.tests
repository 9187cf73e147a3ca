// Makes rooms with flaws of every size, for the tests that generate theirs.
import ./bank { Bank }
import ./filter { Filter, nearest_gain, nearest_hertz, nearest_q }
import ./grid { point_count }
import ./helpers { bank_of, measure, opened_on }
import ./measurement { Measurement, Smoothing }
import ./project { DipWidth, MaxBoost, Project }
import ./readings
import ./response { SampleRate }
import ./seats { Seats }
import ./tables { flat_table }
import ./target { Preset }

// Adds a curve to the project's only table.
pub fn add_flaws(edit project: Project, flaws: grid.Curve) {
  table = project.measurement()
  project.seats = Seats(Measurement { ..table, levels: grid.added(table.levels, flaws) })
}

// A flat speaker with one flaw, somewhere from 80 Hz to 3.2 kHz.
pub fn flawed(place: u8, decibels: F64, q: F64, smoothing: Smoothing) -> Project {
  flaw = Filter {
    hertz: nearest_hertz(grid.hertz_at(96 + Int(place))),
    gain: nearest_gain(decibels),
    q: nearest_q(q),
  }

  var project = opened_on([flat_table], smoothing: smoothing)
  add_flaws(edit project, bank_of([flaw]).curve())
  project
}

// A row of notches in a broad valley, which is what smoothing blends together. Each field is scaled
// to a size that a room might give it.
pub data Comb { start: u8, count: u8, width: u8, gap: u8, depth: u8, valley_depth: u8 }

pub fn Comb.measurement(self) -> Measurement {
  var combed = measure(flat_table)
  (start, width, gap) = (80 + Int(@start), 1 + Int(@width) % 8, 1 + Int(@gap) % 6)
  for point in start - 72..start + 72 {
    combed.levels[point] -= (72 - (point - start).abs()) * (Int(@valley_depth) % 8) * 15
  }

  for notch in 0..=Int(@count) % 6 {
    first = start + notch * (width + gap)
    for point in first..first + width { combed.levels[point] -= 3000 + 80 * Int(@depth) }
  }

  combed
}

pub fn combed_project(comb: Comb, dip_width: DipWidth, preset: Preset) -> Project {
  Project { ..Project(), seats: Seats(comb.measurement()), target: preset.target(), dip_width }
}

// Each curve on which dips are judged, with the most points that a narrow one has there.
pub fn judged_curves(project: Project) -> List<(grid.Curve, Int)> {
  [
    (Project { ..project, smoothing: :off }.fit().excess(), project.dip_width.points),
    (project.fit().excess(), project.dip_width.points + 2 * project.smoothing.reach),
  ]
}

// A table with a row for each point, which runs from `end` to the top or the bottom of the graph.
// Its first octave is a valley or a hump, and its first `null_size` rows are lower than that.
pub fn cut_at(
  end: F64,
  runs_up: Bool,
  null_size: Int,
  null_depth: F64,
  beside: F64,
) -> Measurement {
  direction = if runs_up { 1.0 } else { -1.0 }
  rows = List.filled_by(point_count, index => readings.Reading {
    hertz: end * (direction * F64(index) / 48.0).exp2(),
    decibels: 75.0
      + (if index < null_size + 48 { beside } else { 0.0 })
      - (if index < null_size { null_depth } else { 0.0 }),
  })

  Measurement("Test", rows)
}

// A flat speaker with two dips that are an octave wide and 6 to 12 dB deep. The low one is from 160
// to 320 Hz, and the high one from 5.1 to 10.2 kHz.
pub data TwoDips { low: u8, high: u8, low_depth: u8, high_depth: u8 }

pub fn TwoDips.frequencies(self) -> List<F64> {
  [160.0 * (F64(@low) / 255.0).exp2(), 5120.0 * (F64(@high) / 255.0).exp2()]
}

pub fn TwoDips.project(self, max_boost: MaxBoost, rate: SampleRate) -> Project {
  var project = Project { ..opened_on([flat_table]), max_boost, bank: Bank(8, rate: rate) }
  var flaws = grid.flat
  for index, depth in [@low_depth, @high_depth] {
    for point in 0..point_count {
      share = max(0.0, 1.0 - (grid.hertz_at(point) / @frequencies()[index]).log2().abs())
      flaws[point] -= grid.to_level(share * (6.0 + F64(depth) / 42.5))
    }
  }

  add_flaws(edit project, flaws)
  project
}
