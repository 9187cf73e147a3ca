// What the player puts the sound through.
import ./bank { Bank, active_responses }
import ./grid
import ./headroom { volume_cut }
import ./response { Coefficients, SampleRate }

// The player runs at this rate, whatever the equipment's is.
pub const rate = SampleRate.khz_48

// `volume` multiplies each sample.
pub data Chain { volume: F64, stages: List<Coefficients> }

pub fn chain_for(take bank: Bank) -> Chain {
  // A treble filter's shape depends on the rate, so the equipment's own volume cut may be too
  // small.
  bank.set_rate(rate)
  Chain {
    volume: 10.0.pow(-grid.to_decibels(volume_cut(bank)) / 20.0),
    stages: active_responses(bank.filters, rate).map(it => it.coefficients()),
  }
}
