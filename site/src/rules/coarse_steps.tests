// Suggestions for equipment that takes only half or whole decibels.
import ./filter { Filter, Tenths }
import ./gain_step { GainStep }
import ./grid
import ./headroom { volume_cut }
import ./helpers { error_left, in_steps, lifts, opened_on, rows_of }
import ./measurement { Smoothing }
import ./project { Project }
import ./response { SampleRate }
import ./rooms { TwoDips, flawed }
import ./tables { boom, shallow_dip, two_dips }

test "in whole decibels, a boom gets a whole cut that does nearly as well" {
  var project = opened_on([boom], step: :whole)
  :add(next) = project.advice() else panic("a boom needs a cut")
  expect 55.0 < next.filter.hertz < 65.0 and [-110, -120, -130].has(next.filter.gain.units)
  project.take_suggestion(next.filter)
  expect project.bank.filters == [next.filter] and project.fit().rms(project.bank.curve()) <= 0.65
}

test "in whole decibels, a valley is filled by whole boosts" {
  var project = opened_on([shallow_dip], step: :whole)
  :add(next) = project.advice() else panic("a valley needs a boost")
  expect 180.0 < next.filter.hertz < 220.0 and [30, 40].has(next.filter.gain.units)
  project.take_all_suggestions()
  expect project.fit().rms(grid.flat).is_near(1.11, 0.01)
  expect project.fit().rms(project.bank.curve()) <= 0.45
  expect project.bank.filters.all(it => it.gain.units % 10 == 0)
}

test "an offer that was made in finer steps isn't taken" {
  var project = opened_on([boom], step: :whole)
  project.take_suggestion(Filter { hertz: 60.0, gain: -6.3, q: 2.0 })
  expect project.bank.filters.is_empty()
}

test "in coarse steps, a lone boom or wide dip still gets a suggestion that takes most of the error" (
  place: u8,
  size: u8,
  sharpness: u8,
  smoothing: Smoothing,
  is_boom: Bool,
) {
  project = if is_boom {
    flawed(place, 3.0 + F64(size) / 25.0, 1.5 + F64(sharpness) / 50.0, smoothing)
  } else {
    flawed(place, -3.0 - F64(size) / 85.0, 1.0 + F64(sharpness) / 500.0, smoothing)
  }

  expect error_left(in_steps(project, each(GainStep.half, GainStep.whole))) < 0.25
}

// One boost of 5 dB would leave no room for the other's skirt, which would round the cut up to 6.
test "a most boost that's between two steps counts as the lower one, and both dips are filled" {
  var project = Project { ..opened_on([two_dips], step: :whole), max_boost: 5.5 }
  expect lifts(project, [200.0, 6000.0]).map(lift => lift.round_to(1)) == [4.9, 4.9]
  project.take_all_suggestions()
  expect volume_cut(project.bank) == 5000
}

test "in coarse steps, a deep dip isn't topped up so far that another can't be filled" {
  table = rows_of(["20 75 / 100 75 / 200 61 / 400 75 / 1000 75 / 1500 72 / 2200 75 / 20000 75"])
  project = opened_on([table], step: each(GainStep.half, GainStep.whole))
  [deep, shallow] = lifts(project, [200.0, 1500.0]) else panic("there are two")
  expect 5.0 <= deep < 6.0 and shallow.is_near(3.0, 0.5)
}

test "in coarse steps, two wide dips that are far apart are both filled nearly to the last step" (
  room: TwoDips,
  limit: u8,
  rate: SampleRate,
  is_whole: Bool,
) {
  (max_boost, step) =
    (Tenths.units(30 + Int(limit) % 31), if is_whole { GainStep.whole } else { :half })
  usable = F64(max_boost.units / step.tenths * step.tenths) / 10.0
  for lift in lifts(in_steps(room.project(max_boost, rate), step), room.frequencies()) {
    expect usable - 1.2 <= lift <= usable
  }
}
