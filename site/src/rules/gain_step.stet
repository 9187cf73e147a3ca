// The steps in which the equipment takes a gain, be it a filter's or the overall volume.
import ./filter { Filter, Gain, Tenths, nearest_gain }
import ./grid { Level }

pub table GainStep | label: Str | tenths: Int {
  tenth            | "0.1 dB"   | 1
  half             | "0.5 dB"   | 5
  whole            | "1 dB"     | 10
}

// The step in a level's thousandths of a decibel.
pub fn GainStep.level(self) -> Level { @tenths * grid.one_tenth }

// Whether a gain is a whole number of steps.
pub fn GainStep.divides(self, gain: Gain) -> Bool { gain.units % @tenths == 0 }

pub fn GainStep.round(self, gain: Gain) -> Gain {
  // It's the nearest step, and halfway goes toward zero.
  spec moved = (result.units - gain.units).abs()
  claim @divides(result) and 2 * moved <= @tenths
  claim if 2 * moved == @tenths { result.units.abs() < gain.units.abs() }

  // A gain that the equipment takes is left alone, and a cut never becomes a boost.
  claim if @divides(gain) or self == :tenth { result == gain }
  claim (gain >= 0.0 or result <= 0.0) and (gain <= 0.0 or result >= 0.0)

  tenths = (gain.units.abs() + (@tenths - 1) / 2) / @tenths * @tenths
  Tenths.units(if gain < 0.0 { -tenths } else { tenths })
}

// The same for any number of decibels. Going by way of tenths would take 2.54 to 2.5, and so to 2.
pub fn GainStep.nearest(self, decibels: F64) -> Gain {
  claim @divides(result)

  // Halfway goes away from zero between two tenths, and toward zero between two coarser steps.
  if self == :tenth { return nearest_gain(decibels) }
  steps = (decibels.abs() * 10.0 / F64(@tenths) - 0.5).ceil().to_int_clamped(0, 150 / @tenths)
  Tenths.units(@tenths * (if decibels < 0.0 { -steps } else { steps }))
}

// The filter as the equipment would take it.
pub fn GainStep.rounded(self, filter: Filter) -> Filter {
  Filter { ..filter, gain: @round(filter.gain) }
}
