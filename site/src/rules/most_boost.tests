// How the suggestions share out "Most boost".
import ./bank { Bank }
import ./filter { Filter, Tenths, nearest_hertz }
import ./gain_step { GainStep }
import ./grid
import ./helpers { in_steps, lifts, opened_on }
import ./project { MaxBoost, Project }
import ./response { SampleRate }
import ./rooms { TwoDips, add_flaws }
import ./tables { flat_table, two_dips }

test "a boom is still cut when the best boosts would pass the most boost" {
  expect lifts(opened_on(["{two_dips}52 75\n60 79\n69 75"]), [60.0])[0] <= -3.0
}

test "whatever dips there are, the suggestions don't run out while a boom is left" (
  room: TwoDips,
  max_boost: MaxBoost,
  rate: SampleRate,
  has_own_boost: Bool,
  step: GainStep,
) {
  var project = in_steps(room.project(max_boost, rate), step)
  var hump = grid.flat
  for point in 66..=86 { hump[point] += 400 * (10 - (point - 76).abs()) }
  add_flaws(edit project, hump)
  if has_own_boost {
    _ = project.bank.add(Filter {
      hertz: nearest_hertz(room.frequencies()[1]),
      gain: max_boost,
      q: 1.41,
    })
  }

  project.take_all_suggestions()
  expect project.bank.is_full() or project.fit().residual(project.bank.curve())[76] < 1500
}

test "a boost that could use all of the most boost leaves room to fill another dip" {
  for lift in lifts(opened_on([two_dips]), [200.0, 6000.0]) { expect 5.0 <= lift <= 6.0 }
}

// No boost is gentler than 1 dB, so a little more than that may be left unused.
test "two wide dips that are far apart are both filled nearly to the most boost" (
  room: TwoDips,
  limit: u8,
  rate: SampleRate,
) {
  max_boost = Tenths.units(15 + Int(limit) % 46)
  for lift in lifts(room.project(max_boost, rate), room.frequencies()) {
    expect F64(max_boost) - 1.2 <= lift <= F64(max_boost)
  }
}

test "a deep dip is filled a little, if that's all that the most boost allows" {
  room = TwoDips { low: 7, high: 74, low_depth: 36, high_depth: 241 }
  for lift in lifts(room.project(1.5, :khz_96), room.frequencies()) { expect lift >= 0.9 }
}

test "any lone wide dip is boosted, under any limit that has room for the gentlest boost" (
  place: u8,
  depth: u8,
  limit: u8,
  rate: SampleRate,
  step: GainStep,
) {
  max_boost = Tenths.units(10 + Int(limit) % 111)
  var project = Project {
    ..opened_on([flat_table]),
    max_boost,
    bank: Bank(1, rate: rate, step: step),
  }

  var dip = grid.flat
  for offset in 0..48 { dip[80 + Int(place) + offset] -= 3000 + 80 * Int(depth) }
  add_flaws(edit project, dip)
  expect project.advice() is :add(next) and next.filter.gain > 0.0
}
