import ./cookbook
import ./filter { Filter, nearest_gain }
import ./gain_step { GainStep }
import ./helpers { bank_of }

const lift = Filter { hertz: 1000.0, gain: 4.0, q: 1.0 }

test "cuts, and boosts that are off, need no headroom" {
  expect volume_cut(bank_of([])) == 0
  expect volume_cut(bank_of([Filter { ..lift, gain: -4.0 }, Filter { ..lift, is_on: false }])) == 0
}

test "boosts add up where they overlap, and a cut offsets them" {
  expect volume_cut(bank_of([lift, lift])) == 8000
  expect volume_cut(bank_of([lift, Filter { ..lift, gain: -1.5 }])) == 2500
  expect volume_cut(bank_of([lift, Filter { ..lift, hertz: 50.0 }])) == 4100
}

test "a sharp peak between two points of the graph is covered" {
  bank = bank_of([Filter { hertz: 80.6, gain: 15.0, q: 12.0 }])
  expect bank.curve().all(level => level < 14500)
  expect volume_cut(bank) == 15000
}

test "a shelf that rises past the end of the graph is covered" {
  expect volume_cut(bank_of([Filter { shape: :low_shelf, hertz: 20.0, gain: 6.0, q: 0.2 }])) == 6000
  expect volume_cut(bank_of([Filter { shape: :high_shelf, hertz: 20000.0, gain: 6.0, q: 0.7 }]))
    == 6000
}

test "a steep shelf that cuts still overshoots" {
  expect volume_cut(bank_of([Filter { shape: :low_shelf, hertz: 200.0, gain: -6.0, q: 2.0 }]))
    > 2000
}

test "by the cookbook, nothing near a filter is louder after the cut" (
  filters: List<Filter>,
  rate: SampleRate,
  offset: i8,
) {
  var bank = bank_of(filters)
  bank.set_rate(rate)
  cut = grid.to_decibels(volume_cut(bank))
  for near in bank.filters {
    hertz = F64(near.hertz) * (1.0 + F64(offset) / 2000.0)
    boost = bank.filters.filter(it => it.is_on).sum(it => cookbook.decibels_at(it, rate, hertz))
    expect boost <= cut + 0.001 * F64(bank.filters.size)
  }
}

test "a sharp boost that only just rises out of a wide cut is covered" {
  sharp = Filter { hertz: 80.4, gain: 15.0, q: 12.0 }
  expect volume_cut(bank_of([sharp, Filter { ..sharp, gain: -14.7, q: 0.5 }])) == 300
}

test "a gentle shelf is covered all the way down" {
  var bank = bank_of([Filter { shape: :low_shelf, hertz: 20.0, gain: 15.0, q: 0.2 }])
  bank.set_rate(:khz_96)
  expect volume_cut(bank) == 15000
}

// The crest is at each of 40 places that are 0.1% apart, so some fall between any two samples.
test "lowering the whole curve lowers the cut by just as much, wherever a sharp crest is" (
  place: u16,
  left_over: u8,
  rate: SampleRate,
) {
  tenths = 1 + Int(left_over) % 5
  for nudge in 0..40 {
    hertz = filter.Tenths.units((1000 + Int(place)) * (1000 + nudge) / 1000)

    // A low shelf and a high one with the same settings are flat together.
    low = Filter { shape: :low_shelf, hertz, gain: nearest_gain(F64(tenths) / 10.0 - 15.0), q: 0.7 }
    var bank =
      bank_of([Filter { hertz, gain: 15.0, q: 12.0 }, low, Filter { ..low, shape: :high_shelf }])
    bank.set_rate(rate)
    expect volume_cut(bank) == 100 * tenths
  }
}

test "any one filter's whole gain is offset" (lone: Filter, rate: SampleRate) {
  var bank = bank_of([Filter { ..lone, hertz: each(lone.hertz, 20.0, 20000.0), is_on: true }])
  bank.set_rate(rate)
  expect volume_cut(bank) >= lone.gain.units * 100
}

test "the cut is rounded up to a step, and one that's on a step already stays" {
  (step, cut) = each((GainStep.tenth, 4800), (GainStep.half, 5000), (GainStep.whole, 5000))
  low = Filter { hertz: 100.0, gain: 4.0, q: 1.41 }
  var bank = bank_of([low, Filter { ..low, hertz: 200.0 }], step: step)
  expect volume_cut(bank) == cut
  bank.switch(1, false)
  expect volume_cut(bank) == 4000
}

test "a boost that's only just past a step takes all of the next one" {
  far_apart = [lift, Filter { ..lift, hertz: 50.0 }]
  expect GainStep.all.map(step => volume_cut(bank_of(far_apart, step: step))) == [4100, 4500, 5000]
}

test "what's left of the most boost goes by the highest boost, up to the last step that's allowed" {
  var bank = bank_of([lift], step: :whole)
  expect boost_left(bank, 6000) == 2.0 and boost_left(bank, 5900) == 1.0
  _ = bank.add(Filter { ..lift, hertz: 50.0 })
  expect volume_cut(bank) == 5000 and boost_left(bank, 6000) == 1.9

  // The cut is past this limit already, and the boost can reach it at no further cost.
  expect boost_left(bank, 4500) == 0.4
}
