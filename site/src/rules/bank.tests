import ./cookbook
import ./grid { Point }

const boom = Filter { hertz: 80.0, gain: -6.0, q: 2.0 }
const air = Filter { shape: :high_shelf, hertz: 5000.0, gain: 3.0, q: 0.7 }

test "a full bank takes no more, even if a filter is off" {
  var bank = Bank(2)
  expect bank.add(boom) and bank.add(air)
  bank.switch(0, false)
  expect not bank.add(boom)
  bank.delete(0)
  expect bank.add(boom) and bank.filters == [air, boom]
}

test "a bank can't shrink below the filters that it has" {
  var bank = Bank(5)
  expect bank.add(boom) and bank.add(air)
  expect not bank.resize(1) and bank.capacity == 5
  expect bank.resize(2) and bank.is_full()
}

test "the combined curve adds up the filters that are on" (
  filters: List<Filter>,
  rate: SampleRate,
  point: Point,
) {
  var expected = 0.0
  for filter in filters {
    if filter.is_on {
      expected += cookbook.decibels_at(filter, rate, grid.hertz_at(point))
    }
  }

  found = grid.to_decibels(combine(filters, rate)[point])
  expect found.is_near(expected, 0.001 * F64(filters.size))
}
