import math { tau }
import ./cookbook { magnitude }
import ./filter { Filter }
import ./helpers { bank_of }

// The most decibels by which the chain raises any point of the graph.
fn loudest(filters: [Filter], equipment_rate: SampleRate) -> F64 {
  var bank = bank_of(filters)
  bank.set_rate(equipment_rate)
  chain = chain_for(bank)
  var most = 0.0
  for point in 0..grid.point_count {
    angle = tau * grid.hertz_at(point) / 48000.0
    var gain = chain.volume
    for stage in chain.stages {
      (b, a) = (stage.feedforward[..], stage.feedback[..])
      gain *= magnitude((b[0], b[1], b[2]), angle) / magnitude((a[0], a[1], a[2]), angle)
    }

    most = max(most, gain)
  }

  20.0 * most.log10()
}

test "a treble boost beside a cut plays just under full volume, at any rate of equipment" {
  filters = [
    Filter { hertz: 10000.0, gain: 6.0, q: 1.0 },
    Filter { hertz: 16000.0, gain: -10.0, q: 1.0 },
  ]
  expect -0.11 <= loudest(filters, each(SampleRate.all)) <= 0.002
}

test "nothing plays louder than it came in" (filters: List<Filter>, equipment_rate: SampleRate) {
  expect loudest(filters, equipment_rate) <= 0.001 * F64(filters.size)
}
