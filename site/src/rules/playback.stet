// What the player puts the sound through.
import ./bank { Bank, active_responses, combine }
import ./grid { Level }
import ./headroom { volume_cut }
import ./response { Coefficients, SampleRate }

// The player runs at this rate, whatever the equipment's is.
pub const rate = SampleRate.khz_48

// `volume` multiplies each sample.
pub data Chain { volume: F64, stages: List<Coefficients> }

pub fn chain_for(bank: Bank) -> Chain {
  Chain {
    volume: 10.0.pow(-grid.to_decibels(listening_cut(bank)) / 20.0),
    stages: active_responses(bank.filters, rate).map(it => it.coefficients()),
  }
}

// A treble filter's shape depends on the rate, so the equipment's own volume cut may be too small.
fn listening_cut(bank: Bank) -> Level {
  claim result % bank.step.level() == 0
  claim every level in combine(bank.filters, rate) { level - result <= 0 }
  claim if bank.rate == rate { result == volume_cut(bank) }

  var played = bank
  played.set_rate(rate)
  needed = volume_cut(played)

  // It may also be more than is needed. In tenths the player goes by the need, but a coarser step
  // would turn the least difference into a whole step.
  if bank.step == :tenth { needed } else { max(needed, volume_cut(bank)) }
}
