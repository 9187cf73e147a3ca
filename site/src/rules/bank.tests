import ./cookbook
import ./filter { Gain }
import ./grid { Point }
import ./helpers { bank_of }

const boom = Filter { hertz: 80.0, gain: -6.0, q: 2.0 }
const air = Filter { shape: :high_shelf, hertz: 5000.0, gain: 3.0, q: 0.7 }

test "a full bank takes no more, even if a filter is off" {
  var bank = Bank(2)
  expect bank.add(boom) and bank.add(air)
  bank.switch(0, false)
  expect not bank.add(boom)
  bank.delete(0)
  expect bank.add(boom) and bank.filters == [air, boom]
}

test "a bank can't shrink below the filters that it has" {
  var bank = Bank(5)
  expect bank.add(boom) and bank.add(air)
  expect not bank.resize(1) and bank.capacity == 5
  expect bank.resize(2) and bank.is_full()
}

test "the combined curve adds up the filters that are on" (
  filters: List<Filter>,
  rate: SampleRate,
  point: Point,
) {
  var expected = 0.0
  for filter in filters {
    if filter.is_on {
      expected += cookbook.decibels_at(filter, rate, grid.hertz_at(point))
    }
  }

  found = grid.to_decibels(combine(filters, rate)[point])
  expect found.is_near(expected, 0.001 * F64(filters.size))
}

test "choosing a step rounds every gain, on or off, and keeps one that comes to nothing" {
  gains: List<(Gain, Gain)> = [(-0.4, 0.0), (-2.5, -2.0), (-3.6, -4.0), (-14.8, -15.0), (2.5, 2.0)]
  var bank = bank_of(gains.map(it => Filter { ..boom, gain: it.0, is_on: it.0 != -3.6 }))
  bank.set_step(:whole)
  expect bank.filters == gains.map(it => Filter { ..boom, gain: it.1, is_on: it.0 != -3.6 })
}

test "a filter that's added or changed has its gain rounded, and nothing else" {
  var bank = Bank(2, step: :half)
  expect bank.add(Filter { ..boom, gain: -6.2 }) and bank.filters == [boom]
  bank.set(0, Filter { ..air, gain: 2.8 })
  expect bank.filters == [air]
}
