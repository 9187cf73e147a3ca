import math { tau }
import ./cookbook { magnitude }
import ./filter { Filter }
import ./gain_step { GainStep }
import ./helpers { bank_of }

// The most decibels by which the chain raises any point of the graph.
fn loudest(filters: [Filter], equipment_rate: SampleRate, step: GainStep = :tenth) -> F64 {
  var bank = bank_of(filters, step: step)
  bank.set_rate(equipment_rate)
  chain = chain_for(bank)
  var most = 0.0
  for point in 0..grid.point_count {
    angle = tau * grid.hertz_at(point) / 48000.0
    var gain = chain.volume
    for stage in chain.stages {
      (b, a) = (stage.feedforward[..], stage.feedback[..])
      gain *= magnitude((b[0], b[1], b[2]), angle) / magnitude((a[0], a[1], a[2]), angle)
    }

    most = max(most, gain)
  }

  20.0 * most.log10()
}

test "a treble boost beside a cut plays just under full volume, at any rate of equipment" {
  filters = [
    Filter { hertz: 10000.0, gain: 6.0, q: 1.0 },
    Filter { hertz: 16000.0, gain: -10.0, q: 1.0 },
  ]
  expect -0.11 <= loudest(filters, each(SampleRate.all)) <= 0.002
}

test "nothing plays louder than it came in" (
  filters: List<Filter>,
  equipment_rate: SampleRate,
  step: GainStep,
) {
  expect loudest(filters, equipment_rate, step: step) <= 0.001 * F64(filters.size)
}

// At 96 kHz the second filter reaches further down, and so adds more to the first or takes more
// off.
test "in coarse steps the player uses the cut that's shown, unless that would distort" {
  boost = Filter { hertz: 10000.0, gain: 6.0, q: 1.0 }
  var bank = bank_of(
    [boost, Filter { hertz: 16000.0, gain: 6.0, q: 1.0 }],
    step: each(GainStep.half, GainStep.whole),
  )
  needed = volume_cut(bank)
  bank.set_rate(:khz_96)
  expect listening_cut(bank) == volume_cut(bank) > needed
  bank.set(1, Filter { hertz: 16000.0, gain: -10.0, q: 1.0 })
  expect listening_cut(bank) > volume_cut(bank)
}

test "in tenths the player's cut doesn't depend on the equipment's rate" (filters: List<Filter>) {
  var bank = bank_of(filters)
  needed = volume_cut(bank)
  bank.set_rate(each(SampleRate.all))
  expect listening_cut(bank) == needed
}
