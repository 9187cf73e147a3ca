import ./bank { Bank }
import ./boost_warning { most_boosted }
import ./filter { Filter, Hundredths, Tenths }
import ./gain_step { GainStep }
import ./grid { point_nearest }
import ./helpers { bank_of, measure, opened_on, seats_of }
import ./measurement { Measurement, Smoothing }
import ./project { Advice, DipWidth, Project }
import ./seats { Seats }
import ./tables { bass_only, boom, flat_table, notched_dip, quiet_boom, slight_boom, wide_dip }
import ./tactics { proposals }
import ./target { Preset }
import ./vetting { vet }

const the_cut = Filter { hertz: 60.0, gain: -6.0, q: 2.0 }

// The average's error, and then each seat's.
fn errors(project: Project, filters: [Filter] = []) -> List<F64> {
  ([project.fit()] + project.sofa().seats).map(it => it.rms(bank_of(filters).curve()).round_to(2))
}

fn after_all_suggestions(take project: Project) -> Bank {
  project.take_all_suggestions()
  project.bank
}

test "each seat is scored at its own level, whatever its loudness or its place in the list" {
  other = each(quiet_boom, "20 75 / 40 75 / 60 81 / 90 75 / 20000 75")
  expect errors(opened_on([boom, other])) == [1.81, 2.41, 1.21]
  expect errors(opened_on([boom, other]), filters: [the_cut]) == [0.60, 1.12, 0.45]
  expect errors(opened_on([other, boom])) == [1.81, 1.21, 2.41]
  expect errors(opened_on([other, boom]), filters: [the_cut]) == [0.60, 0.45, 1.12]
}

test "the smoothing and the target apply to each seat" {
  project = Project {
    ..opened_on([boom, quiet_boom]),
    smoothing: :third,
    target: Preset.warm.target(),
  }

  expect errors(project) == [2.20, 2.38, 2.14]
  expect errors(project, filters: [the_cut]) == [2.69, 2.55, 2.90]
}

test "a seat is scored only where the average is" {
  expect errors(opened_on([boom, bass_only])) == [2.83, 3.78, 1.89]
}

// The first seat's median is 85 dB, though it's at 75 dB wherever the second was measured.
test "a seat's target is set by all of its own table" {
  expect errors(opened_on(["20 75 / 300 75 / 310 85 / 20000 85", "20 70 / 200 70"]))
    == [0.0, 10.0, 0.0]
}

test "one seat's null is hatched and isn't boosted, though the average hides it" {
  null = point_nearest(200.0)
  smoothing = each(Smoothing.all)
  expect 4000
    <= after_all_suggestions(opened_on([wide_dip], smoothing: smoothing)).curve()[null]
    <= 6000
  project = opened_on(each([wide_dip, notched_dip], [notched_dip, wide_dip]), smoothing: smoothing)
  expect project.narrow_dips().any(it => it.has(null))
  expect after_all_suggestions(project).curve()[null] <= 100
}

test "a seat's null counts even where another seat wasn't measured" {
  project = opened_on([notched_dip, "400 75 / 20000 75"])
  expect project.narrow_dips().any(it => it.has(point_nearest(200.0)))
  boost = bank_of([Filter { hertz: 200.0, gain: 4.0, q: 1.41 }]).curve()
  expect most_boosted(project.dip_bottoms(), boost) is some(dip) and dip.lift > 3950
}

// Each seat has a wide dip, and the two overlap just at 200 Hz.
test "a narrow dip that only the average has is hatched" {
  tables: List<Text> = [
    "20 75 / 100 75 / 102 63 / 205 63 / 208 75 / 20000 75",
    "20 75 / 192 75 / 195 63 / 400 63 / 406 75 / 20000 75",
  ]

  for table in tables { expect opened_on([table]).narrow_dips().is_empty() }
  expect opened_on(tables).narrow_dips().any(it => it.has(point_nearest(200.0)))
  expect after_all_suggestions(opened_on(tables)).curve()[point_nearest(200.0)] <= 100
}

// A seat in a room that has a boom and a valley. Each field is scaled to a size that a room might
// give it.
data Spot { start: u8, boom: u8, boom_place: u8, valley: u8, null: u8?, loudness: i8 }

fn Spot.table(self) -> Text {
  (crest, null) = (55 + Int(@boom_place) % 16, 300 + 2 * Int(@null else 0))
  (top, floor) = (72.0 + F64(@boom) / 16.0, 76.0 - F64(@valley) / 32.0)
  var rows: List<(Int, F64)> = [
    (20 + Int(@start) % 16, 75.0), (40, 75.0), (crest, top), (95, 75.0), (200, 75.0), (280, floor),
    (880, floor), (1200, 75.0), (20000, 75.0),
  ]

  if @null is not none {
    rows += [(null - 12, floor), (null, floor - 9.0), (null + 12, floor)]
  }

  rows.map(((hertz, level)) => "{hertz} {level + F64(@loudness)}").join(" / ")
}

test "what a seat has hatched alone is hatched among the others, and no suggestion lifts it" (
  spots: [Spot; 3],
  smoothing: Smoothing,
  dip_width: DipWidth,
) {
  project = Project {
    ..opened_on(spots.map(it => it.table())),
    smoothing,
    dip_width,
    bank: Bank(2),
  }

  (hatched, bottoms) = (project.narrow_dips(), project.dip_bottoms())
  curve = after_all_suggestions(project).curve()
  for spot in spots {
    alone = Project { ..project, seats: Seats(measure(spot.table())) }
    for dip in alone.narrow_dips() {
      expect hatched.any(it => it.has(dip.first) and it.has(dip.last))
    }

    for point, is_bottom in alone.dip_bottoms() {
      if is_bottom { expect bottoms[point] and curve[point] <= 100 }
    }
  }
}

test "where the best cut would overdo one seat, a gentler one is suggested" {
  project = opened_on([boom, slight_boom])
  expect errors(project) == [1.41, 2.41, 0.40]
  expect project.advice() is :add(next)
    and 55.0 < next.filter.hertz < 65.0
    and next.filter.gain < 0.0
  left = errors(project, filters: after_all_suggestions(project).filters)
  expect left[0] <= 0.69 and left[2] <= 0.40
}

test "the gentler cut comes in the equipment's steps, as does all that's proposed" {
  project = opened_on([boom, slight_boom], step: each(GainStep.half, GainStep.whole))
  expect project.advice() is :add(next) and 55.0 < next.filter.hertz < 65.0
  for filter in proposals(project.sofa(), project.bank, project.limits()) {
    expect project.bank.step.divides(filter.gain)
  }

  expect errors(project, filters: after_all_suggestions(project).filters)[2] <= 0.40
}

test "with nothing to suggest, just the seats that stood in the way are named" {
  expect opened_on([boom, flat_table]).advice() == Advice.unfair_to(["Seat 2"])
  expect opened_on([flat_table, boom, "20 60 / 20000 60"]).advice()
    == Advice.unfair_to(["Seat 1", "Seat 3"])
  expect opened_on(each([flat_table, flat_table], [wide_dip, notched_dip])).advice()
    is :nothing_helps
}

test "an offer that's gone stale isn't taken if it's now unfair to a seat" {
  :add(offer) = opened_on([boom]).advice() else panic("a boom needs a cut")
  var project = opened_on([boom, flat_table])
  project.take_suggestion(offer.filter)
  expect project.bank.filters.is_empty()
}

// Both seats boom at 60 Hz, but only the first has a bump at 2 kHz.
test "a seat may give back some of what it has gained" {
  bumpy = "20 75 / 40 75 / 60 87 / 90 75 / 1400 75 / 2000 81 / 2800 75 / 20000 75"
  project = Project {
    ..opened_on([bumpy, boom]),
    bank: bank_of([Filter { ..the_cut, gain: -11.0, q: 3.0 }]),
  }

  :add(next) = project.advice() else panic("the bump needs a cut")
  expect 1800.0 < next.filter.hertz < 2200.0
  (before, after) =
    (errors(project, filters: project.bank.filters), errors(project, filters: next.bank.filters))
  expect before[2] < after[2] < 2.41
}

test "a seat that the owner has made worse may be helped part of the way back" {
  project = Project {
    ..opened_on([boom, flat_table]),
    bank: bank_of([Filter { hertz: 2000.0, gain: 6.0, q: 1.0 }, the_cut]),
  }

  :add(next) = project.advice() else panic("his boost needs a cut")
  expect 0.0
    < errors(project, filters: next.bank.filters)[2]
    < errors(project, filters: project.bank.filters)[2]
}

// The seats boom at different pitches, so only a wide cut between those suits them all.
test "a fair filter is found where no gentler gain of the best one is fair" {
  booms: List<List<Filter>> = [
    [Filter { hertz: 138.0, gain: 2.4, q: 4.96 }, Filter { hertz: 115.0, gain: 2.9, q: 2.0 }],
    [Filter { hertz: 50.4, gain: 2.8, q: 4.63 }],
    [Filter { hertz: 135.0, gain: 1.4, q: 2.42 }, Filter { hertz: 150.0, gain: 3.6, q: 1.67 }],
  ]

  tables = booms.map(it => Measurement { ..measure(flat_table), levels: bank_of(it).curve() })
  project = Project { ..opened_on([flat_table]), seats: seats_of(tables) }
  expect project.advice() is :add(next) and 60.0 < next.filter.hertz < 110.0
}

// A seat is scored as if it had been pasted alone, but at the average's points.
fn error_alone(project: Project, table: Measurement, bank: Bank) -> Int {
  Project { ..project, seats: Seats(table), range: project.fit().range }.fit().error(bank.curve())
}

test "in any room, each suggestion helps the average and leaves nobody worse off" (
  spots: [Spot; 3],
  own: Filter?,
  smoothing: Smoothing,
  preset: Preset,
  step: GainStep,
) {
  set_time_limit(180s)
  tables = spots.map(it => it.table())
  var project = Project {
    ..opened_on(tables),
    smoothing,
    target: preset.target(),
    bank: Bank(3, step: step),
  }

  if own is some(filter) { _ = project.bank.add(filter) }
  while project.advice() is :add(next) {
    expect project.fit().error(next.bank.curve()) < project.fit().error(project.bank.curve())
    for table in tables.map(it => measure(it)) {
      most = max(error_alone(project, table, Bank(1)), error_alone(project, table, project.bank))
      expect error_alone(project, table, next.bank) <= most
    }

    project.bank = next.bank
  }
}

// One seat has a boom of 12 dB, and the other has one of under 4 dB that's somewhere near it.
test "a cut is suggested whenever some gentler cut on the boom would keep every rule" (
  height: u8,
  place: u8,
  reach: u8,
  smoothing: Smoothing,
  step: GainStep,
) {
  set_time_limit(180s)
  (top, side) = (50.0 + F64(place) / 12.0, 1.15 + F64(reach) / 400.0)
  mild = "20 75 / {top / side} 75 / {top} {75.0 + F64(height) / 64.0} / {top * side} 75 / 20000 75"
  project = opened_on([boom, mild], smoothing: smoothing, step: step)
  if project.advice() is :add(_) { return }
  expect project.advice() == Advice.unfair_to(["Seat 2"])
  for q in [Hundredths.units(150), 2.0, 2.5, 3.0, 4.0, 6.0, 8.0] {
    for hertz in [Tenths.units(540), 57.0, 60.0, 63.0, 66.0] {
      cut = Filter { hertz, gain: -1.0, q }
      expect vet(project.sofa(), project.bank, project.limits(), cut) is none
    }
  }
}

test "the search's quick check of a seat agrees with the rule" (
  spots: [Spot; 2],
  own: Filter,
  next: Filter,
) {
  sofa = opened_on(spots.map(it => it.table())).sofa()
  (before, after) = (bank_of([own]).curve(), bank_of([own, next]).curve())
  expect sofa.leeways(before).all(it => it.allows(bank_of([next]).curve()))
    == sofa.is_fair(before, after)
}
