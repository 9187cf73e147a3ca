// A filter's settings are decimals, so the numbers that are exported are just those that were
// drawn.
import ./gain_step { GainStep }
import ./grid { Level, Point }

pub type Tenths = Decimal(1)
pub type Hundredths = Decimal(2)

pub type Hertz = Tenths where 20.0 <= it <= 20000.0, "Enter a frequency from 20 to 20000 Hz."
pub type Gain = Tenths where -15.0 <= it <= 15.0, "Enter a gain from -15 to 15 dB."
pub type Quality = Hundredths where 0.2 <= it <= 12.0, "Enter a Q from 0.2 to 12."

pub table Shape | label: Str {
  peak          | "Peak"
  low_shelf     | "Low shelf"
  high_shelf    | "High shelf"
}

// The higher a filter's `q`, the narrower its peak or the steeper its shelf.
pub data Filter { shape: Shape = :peak, hertz: Hertz, gain: Gain, q: Quality, is_on: Bool = true }

// The point that's nearest to the filter's frequency.
pub fn Filter.center(self) -> Point {
  spec position = grid.position_of(F64(@hertz))
  claim if 0.0 <= position <= 480.0 { (F64(result) - position).abs() <= 0.501 }

  grid.point_nearest(F64(@hertz))
}

// This is the steepest that a shelf can be without overshooting.
pub const shelf_q: Quality = 0.7

pub const one_octave_q: Quality = 1.41

// A sharp peak's Q would make a shelf ring, so a peak that becomes a shelf gets a gentle one.
pub fn Filter.reshape(edit self, shape: Shape) {
  if @shape == :peak and shape != :peak { @q = shelf_q }
  @shape = shape
}

pub fn Filter.shift(edit self, octaves: F64) {
  @hertz = nearest_hertz(F64(@hertz) * octaves.exp2())
}

pub fn Filter.raise(edit self, decibels: F64, step: GainStep) {
  @gain = step.nearest(F64(@gain) + decibels)
}

pub fn Filter.sharpen(edit self, factor: F64) { @q = nearest_q(F64(@q) * factor) }

pub fn Filter.octaves(self) -> F64 { octaves_for_q(F64(@q)) }

// Rounds to three significant digits, which is finer than anyone can hear.
pub fn nearest_hertz(hertz: F64) -> Hertz {
  step = if hertz < 100.0 {
    1.0
  } else if hertz < 1000.0 {
    10.0
  } else if hertz < 10000.0 {
    100.0
  } else {
    1000.0
  }

  Tenths.units(((hertz * 10.0 / step).round() * step).to_int_clamped(200, 200_000))
}

pub fn nearest_gain(decibels: F64) -> Gain {
  Tenths.units((decibels * 10.0).round().to_int_clamped(-150, 150))
}

pub fn level_of(decibels: Tenths) -> Level { decibels.units * grid.one_tenth }

// Rounds down.
pub fn tenths_in(level: Level) -> Tenths { Tenths.units(level.floor_div(grid.one_tenth)) }

pub fn nearest_q(q: F64) -> Quality {
  Hundredths.units((q * 100.0).round().to_int_clamped(20, 1200))
}

// A peak's width is measured where it has half of its gain.
fn octaves_for_q(q: F64) -> F64 { 2.0 * (0.5 / q).asinh() / 2.0.ln() }

pub fn q_for_octaves(octaves: F64) -> F64 { 0.5 / (octaves * 2.0.ln() / 2.0).sinh() }

expect nearest_hertz(54.26) == 54.3 and nearest_hertz(2468.0) == 2470.0
expect nearest_hertz(3.0) == 20.0 and nearest_hertz(1e9) == 20000.0
expect nearest_gain(-3.26) == -3.3 and nearest_gain(40.0) == 15.0
expect level_of(-6.3) == -6300 and tenths_in(4899) == 4.8 and tenths_in(-1) == -0.1
expect nearest_q(0.0) == 0.2 and nearest_q(F64.infinity()) == 12.0
expect octaves_for_q(1.414).is_near(1.0, 0.001) and q_for_octaves(1.0 / 3.0).is_near(4.318, 0.001)
