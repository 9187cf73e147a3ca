import ./helpers { bank_of, lifts, opened_on }
import ./measurement { Smoothing }
import ./project { Project }
import ./rooms { add_flaws }
import ./tables { five_nulls, flanked_null, flat_table, treble_dip }

test "the boosts on both sides of a null lift it by no more than 0.1 dB together" {
  project = Project {
    ..opened_on([flanked_null], smoothing: each(Smoothing.all)),
    bank: Bank(each(8, 32)),
  }

  expect lifts(project, [200.0])[0] <= 0.1
}

test "the owner's own cut on a null doesn't let suggestions lift it further" {
  bank = bank_of([Filter { hertz: 200.0, gain: -1.0, q: 0.5 }])
  expect 0.0 < lifts(Project { ..opened_on([flanked_null]), bank }, [200.0])[0] <= 0.1
}

test "a boost beside a null leaves room to fill a shallower dip far from it" {
  project = opened_on([flanked_null + "2000 75\n4000 72\n8000 75"])
  expect project.advice() is :add(first) and first.filter.hertz < 700.0
  expect lifts(project, [4000.0])[0].is_near(3.0, 0.3) and lifts(project, [200.0])[0] <= 0.1
}

test "the owner's own boost on a null doesn't keep a dip far from it from being filled" {
  bank = bank_of([Filter { hertz: 200.0, gain: 2.0, q: 3.0 }])
  project = Project { ..opened_on([five_nulls + treble_dip]), bank }
  expect 4.0 <= lifts(project, [4000.0])[0] <= 6.0
}

// The null is at point 200, and each dip is an octave wide.
test "wherever two wide dips flank a null, all the suggestions lift it by 0.1 dB at most" (
  gaps: (u8, u8),
  depth: u8,
  smoothing: Smoothing,
  own: Filter?,
) {
  var project = Project { ..opened_on([flat_table], smoothing: smoothing), bank: Bank(4) }
  if own is some(filter) { _ = project.bank.add(filter) }
  var flaws = grid.flat
  for point in 199..=201 { flaws[point] -= 15000 }
  for first in [120 - Int(gaps.0) % 48, 232 + Int(gaps.1) % 48] {
    for point in first..first + 48 { flaws[point] -= 4000 + 20 * Int(depth) }
  }

  add_flaws(edit project, flaws)
  expect lifts(project, [grid.hertz_at(200)])[0] <= 0.1
}
