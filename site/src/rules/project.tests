import ./boost_warning { BoostedDip, most_boosted }
import ./dips { Band }
import ./filter { Filter, nearest_gain, nearest_hertz, nearest_q }
import ./gain_step { GainStep }
import ./helpers { bank_of, measure, opened_on, rows_of, seats_of }
import ./readings
import ./response { SampleRate }
import ./tables {
  begins_in_null, boom, ends_in_null, five_nulls, flanked_null, flat_table, lone_null,
  null_frequencies, shallow_dip, treble_dip, valley,
}
import ./target { Offset, Preset }

test "the error is scored only where there's a measurement" {
  var project = Project { ..Project(), seats: Seats(measure("20 70\n320 70")) }
  expect project.fit().range == Span { first: 56, last: 192 }
  project.range = Span { first: 300, last: 400 }
  expect project.fit().range == Span { first: 0, last: 192 }
}

// Reads a label such as "2/3 octave".
fn points_in(label: Str) -> Int? {
  (top, bottom) = label.cut(' ').0.cut('/')
  48 * (try top.to_int()) / (try (bottom else "1").to_int())
}

test "each width and each smoothing is as wide as its label says" {
  for width in DipWidth.all { expect points_in(width.label) == width.points }
  for smoothing in Smoothing.all {
    if smoothing != :off { expect points_in(smoothing.label) == 2 * smoothing.reach }
  }
}

test "no smoothing gets a dip boosted that's just under the chosen width" {
  var project = Project {
    ..Project(),
    seats: Seats(measure("20 70\n20k 70")),
    smoothing: each(Smoothing.all),
    dip_width: each(DipWidth.all),
  }

  depth = each(1500, 4000, 20000)
  var dip = grid.flat
  for point in 200..200 + project.dip_width.points - 1 { dip[point] -= depth }
  project.add_flaws(dip)
  expect project.advice() is :nothing_helps
}

test "the range starts where a new speaker's bass does, up to 120 Hz" {
  (table, first) =
    each(("20 70\n20k 70", 0), ("20 22\n80 70\n20k 70", 93), ("20 10\n400 70\n20k 70", 124))
  var project = Project()
  project.load(measure(table))
  expect project.range == Span { first, last: 463 }
}

// Adds a curve to the project's only table.
fn Project.add_flaws(edit self, flaws: grid.Curve) {
  table = @measurement()
  @seats = Seats(Measurement { ..table, levels: grid.added(table.levels, flaws) })
}

// The decibels by which "Add all that help" lifts each frequency.
fn lifts(take project: Project, frequencies: [F64]) -> List<F64> {
  before = project.bank.curve()
  project.take_all_suggestions()
  curve = grid.subtracted(project.bank.curve(), before)
  frequencies.map(hertz => grid.to_decibels(curve[grid.point_nearest(hertz)]))
}

test "nulls that smoothing blends into a valley aren't boosted" {
  project = opened_on([each(five_nulls, valley + "200 55")], smoothing: each(Smoothing.all))
  expect project.advice() is :nothing_helps
}

test "a valley with no null in it is filled under any smoothing" {
  expect 4.0 <= lifts(opened_on([valley], smoothing: each(Smoothing.all)), [200.0])[0] <= 6.0
}

test "a wide dip is filled, and the smoothed nulls far from it are spared" {
  project = opened_on([five_nulls + treble_dip], smoothing: each(Smoothing.all))
  expect 4.0 <= lifts(project, [4000.0])[0] <= 6.0
  for lift in lifts(project, null_frequencies) { expect lift <= 0.1 }
}

test "the boosts on both sides of a null lift it by no more than 0.1 dB together" {
  project = Project {
    ..opened_on([flanked_null], smoothing: each(Smoothing.all)),
    bank: Bank(each(8, 32)),
  }

  expect lifts(project, [200.0])[0] <= 0.1
}

test "the owner's own cut on a null doesn't let suggestions lift it further" {
  bank = bank_of([Filter { hertz: 200.0, gain: -1.0, q: 0.5 }])
  expect 0.0 < lifts(Project { ..opened_on([flanked_null]), bank }, [200.0])[0] <= 0.1
}

test "a boost beside a null leaves room to fill a shallower dip far from it" {
  project = opened_on([flanked_null + "2000 75\n4000 72\n8000 75"])
  expect project.advice() is :add(first) and first.filter.hertz < 700.0
  expect lifts(project, [4000.0])[0].is_near(3.0, 0.3) and lifts(project, [200.0])[0] <= 0.1
}

test "the owner's own boost on a null doesn't keep a dip far from it from being filled" {
  bank = bank_of([Filter { hertz: 200.0, gain: 2.0, q: 3.0 }])
  project = Project { ..opened_on([five_nulls + treble_dip]), bank }
  expect 4.0 <= lifts(project, [4000.0])[0] <= 6.0
}

// The null is at point 200, and each dip is an octave wide.
test "wherever two wide dips flank a null, all the suggestions lift it by 0.1 dB at most" (
  gaps: (u8, u8),
  depth: u8,
  smoothing: Smoothing,
  own: Filter?,
) {
  var project = Project { ..opened_on([flat_table], smoothing: smoothing), bank: Bank(4) }
  if own is some(filter) { _ = project.bank.add(filter) }
  var flaws = grid.flat
  for point in 199..=201 { flaws[point] -= 15000 }
  for first in [120 - Int(gaps.0) % 48, 232 + Int(gaps.1) % 48] {
    for point in first..first + 48 { flaws[point] -= 4000 + 20 * Int(depth) }
  }

  project.add_flaws(flaws)
  expect lifts(project, [grid.hertz_at(200)])[0] <= 0.1
}

test "under smoothing, the chosen width still decides whether a dip is filled" {
  project = opened_on(["20 75\n160 75\n200 67\n250 75\n20000 75"], smoothing: :twelfth)
  expect project.advice() is :nothing_helps
  expect 5.0 <= lifts(Project { ..project, dip_width: :twelfth }, [200.0])[0] <= 6.0
}

// A row of notches in a broad valley, which is what smoothing blends together. Each field is scaled
// to a size that a room might give it.
data Comb { start: u8, count: u8, width: u8, gap: u8, depth: u8, valley_depth: u8 }

fn Comb.measurement(self) -> Measurement {
  var combed = measure(flat_table)
  (start, width, gap) = (80 + Int(@start), 1 + Int(@width) % 8, 1 + Int(@gap) % 6)
  for point in start - 72..start + 72 {
    combed.levels[point] -= (72 - (point - start).abs()) * (Int(@valley_depth) % 8) * 15
  }

  for notch in 0..=Int(@count) % 6 {
    first = start + notch * (width + gap)
    for point in first..first + width { combed.levels[point] -= 3000 + 80 * Int(@depth) }
  }

  combed
}

// Each curve on which dips are judged, with the most points that a narrow one has there.
fn judged_curves(project: Project) -> List<(grid.Curve, Int)> {
  [
    (Project { ..project, smoothing: :off }.fit().excess(), project.dip_width.points),
    (project.fit().excess(), project.dip_width.points + 2 * project.smoothing.reach),
  ]
}

fn combed_project(comb: Comb, dip_width: DipWidth, preset: Preset) -> Project {
  Project { ..Project(), seats: Seats(comb.measurement()), target: preset.target(), dip_width }
}

test "each suggestion lowers the shown error, and spares narrow dips, smoothed or not" (
  comb: Comb,
  width: DipWidth,
  preset: Preset,
  smoothing: Smoothing,
) {
  var project = Project { ..combed_project(comb, width, preset), smoothing, bank: Bank(3) }
  var all_at_once = copy project
  while project.advice() is :add(next) {
    (before, after) = (project.bank.curve(), next.bank.curve())
    expect project.fit().rms(after).round_to(2) < project.fit().rms(before).round_to(2)
    for (excess, points) in judged_curves(project) {
      band = Band.of(excess, project.fit().ends)
      for point in 0..point_count {
        if band.narrow_dip_at(point, points) is not none {
          expect after[point] - before[point] <= 100
        }
      }
    }

    project.take_suggestion(next.filter)
    expect project.bank == next.bank
  }

  all_at_once.take_all_suggestions()
  expect all_at_once.bank == project.bank and all_at_once.boosted_dip() is none
}

test "a point is hatched once if it's in a narrow dip, smoothed or not, and otherwise never" (
  comb: Comb,
  width: DipWidth,
  preset: Preset,
) {
  project = Project { ..combed_project(comb, width, preset), smoothing: each(Smoothing.all) }
  ends = project.fit().ends
  curves = judged_curves(project)
  var narrow = curves.flat_map(((excess, points)) => dips.narrow_stretches(excess, ends, points))

  // The table's own levels are far above zero, where a dip has to rise 3 dB.
  (excess, levels) = (Band.of(curves[0].0, ends), Band.of(comb.measurement().levels, ends))
  for point in 0..point_count {
    if excess.narrow_dip_at(point, width.points) is none
        and levels.narrow_dip_at(point, width.points) is some(dip) {
      narrow.push(dip)
    }
  }

  hatched = project.narrow_dips()
  for point in 0..point_count {
    expect hatched.count(it => it.has(point)) == min(1, narrow.count(it => it.has(point)))
  }
}

test "a faint notch that smoothing erases still keeps its valley from being boosted" {
  comb = Comb { start: 0, count: 0, width: 0, gap: 0, depth: 0, valley_depth: 1 }
  project = Project { ..combed_project(comb, :twelfth, :flat), smoothing: :twelfth }
  expect project.narrow_dips() == [Span { first: 80, last: 80 }]
  expect lifts(project, [grid.hertz_at(80)])[0] <= 0.1
}

// A flat speaker with one flaw, somewhere from 80 Hz to 3.2 kHz.
fn flawed(place: u8, decibels: F64, q: F64, smoothing: Smoothing) -> Project {
  flaw = Filter {
    hertz: nearest_hertz(grid.hertz_at(96 + Int(place))),
    gain: nearest_gain(decibels),
    q: nearest_q(q),
  }

  var project = opened_on([flat_table], smoothing: smoothing)
  project.add_flaws(bank_of([flaw]).curve())
  project
}

// The share of the error that the first suggestion leaves.
fn error_left(project: Project) -> F64 {
  :add(next) = project.advice() else return 1.0
  project.fit().rms(next.bank.curve()) / project.fit().rms(grid.flat)
}

test "any lone boom gets a suggestion that takes away most of the error" (
  place: u8,
  height: u8,
  sharpness: u8,
  smoothing: Smoothing,
  dip_width: DipWidth,
  max_boost: MaxBoost,
  rate: SampleRate,
) {
  boomy = flawed(place, 3.0 + F64(height) / 25.0, 1.5 + F64(sharpness) / 50.0, smoothing)
  expect error_left(Project { ..boomy, dip_width, max_boost, bank: Bank(1, rate: rate) }) < 0.25
}

test "any lone wide dip gets a suggestion that takes away most of the error" (
  place: u8,
  depth: u8,
  sharpness: u8,
  smoothing: Smoothing,
  rate: SampleRate,
) {
  thin = flawed(place, -3.0 - F64(depth) / 85.0, 1.0 + F64(sharpness) / 500.0, smoothing)
  expect error_left(Project { ..thin, bank: Bank(1, rate: rate) }) < 0.25
}

test "an offer that's gone stale isn't taken if it would now boost a narrow dip" {
  :add(offer) = opened_on([valley]).advice() else panic("a valley needs a boost")
  var project = opened_on([valley + "200 55"])
  project.take_suggestion(offer.filter)
  expect project.bank.filters.is_empty()
}

test "a shallow narrow dip isn't filled by a boost that's aimed at its slope" {
  expect flawed(100, -1.9, 5.0, :off).advice() is :nothing_helps
}

// The dip is a V or a bell, and is from 60% to 95% of the chosen width at half of its depth.
test "no lone dip that's narrower than the chosen width is boosted, whatever its depth and shape" (
  place: u8,
  narrowness: u8,
  smoothing: Smoothing,
  dip_width: DipWidth,
  is_bell: Bool,
) {
  var project = Project { ..opened_on([flat_table], smoothing: smoothing), dip_width }
  (bottom, depth) = (110 + Int(place), each(1.3, 1.9, 2.5, 8.0))
  half_width = F64(dip_width.points) * (0.95 - F64(narrowness) / 730.0) / 2.0
  var dip = grid.flat
  for point in 0..point_count {
    away = F64((point - bottom).abs()) / half_width
    share = if is_bell { 1.0 / (1.0 + away * away) } else { max(0.0, 1.0 - away / 2.0) }
    dip[point] -= grid.to_level(depth * share)
  }

  project.add_flaws(dip)
  expect lifts(project, [grid.hertz_at(bottom)])[0] <= 0.1
}

test "a null that falls between two points of the graph isn't boosted" {
  rows = each(
    "195.8 70\n197.2 70\n198.6 70\n200 64\n201.5 70\n203 70",
    "197.5 70\n198 70\n198.5 70\n199 70\n199.5 70\n200 55\n200.5 70\n201 70",
  )
  expect lifts(opened_on([valley + rows]), [200.0])[0] <= 0.1
}

// The valley is 5 dB deep and two octaves wide, and one row in it is 3.1 dB or more under the rest.
test "however dense the table, a null of one row is hatched and not boosted" (
  density: u8,
  place: u8,
  depth: u8,
  smoothing: Smoothing,
  dip_width: DipWidth,
) {
  (rows_per_octave, null) = (48 + 2 * Int(density), 200.0 + F64(place))
  rows = List.filled_by(6 * rows_per_octave, index => {
    octaves = F64(index - 3 * rows_per_octave) / F64(rows_per_octave)
    level = if octaves.abs() < 1.0 { 70.0 } else { 75.0 }
    notch = if octaves == 0.0 { 3.1 + F64(depth) / 10.0 } else { 0.0 }
    readings.Reading { hertz: null * octaves.exp2(), decibels: level - notch }
  })

  project = Project {
    ..Project(),
    seats: Seats(Measurement("Test", rows)),
    smoothing,
    dip_width,
    bank: Bank(2),
  }

  expect project.narrow_dips().any(it => it.has(grid.point_nearest(null)))
  expect lifts(project, [null])[0] <= 0.1
}

test "a wide valley is filled, however dense the table and however steep its sides" (density: u8) {
  rows_per_octave = 12 + 2 * Int(density)
  rows = List.filled_by(8 * rows_per_octave, index => {
    octaves = F64(index) / F64(rows_per_octave) - 4.0
    readings.Reading {
      hertz: 400.0 * octaves.exp2(),
      decibels: if octaves.abs() < 1.0 { 70.0 } else { 75.0 },
    }
  })

  project = Project { ..Project(), seats: Seats(Measurement("Test", rows)), bank: Bank(1) }
  expect project.narrow_dips().is_empty() and lifts(project, [400.0])[0] >= 4.0
}

fn saved_earlier(measurement: Measurement) -> ProjectV1 {
  ProjectV1 { measurement, bank: Project().bank, range: Project().range }
}

test "a project that was saved with no scatter still opens" {
  (before, some(after)) = json.encode(saved_earlier(sample.small_room)).cut_text(`,"scatter":`)
    else panic("it has a scatter")
  expect json.try_decode<Project>("{before}{after.cut('}').1 else ""}") == Project()
}

test "a null at the end of a table isn't taken for a wide dip" {
  expect lifts(opened_on(["20 75\n185 75\n195 60\n200 62"]), [195.0])[0] <= 0.1
}

test "a lone dip at either end of a table isn't boosted unless it was measured to be wide" (
  width: u8,
  depth: u8,
  smoothing: Smoothing,
  dip_width: DipWidth,
) {
  span = each(Span { first: 0, last: 480 }, Span { first: 60, last: 400 })
  (end, size) = (each(span.first, span.last), dip_width.points - Int(width) % dip_width.points)
  rows = List.filled_by(span.size(), index => {
    point = span.first + index
    dip = if (point - end).abs() < size { 2.0 + F64(depth) / 10.0 } else { 0.0 }
    readings.Reading { hertz: grid.hertz_at(point), decibels: 75.0 - dip }
  })

  project = Project {
    seats: Seats(Measurement("Test", rows)),
    bank: Bank(2),
    range: span,
    smoothing,
    dip_width,
  }

  expect lifts(project, [grid.hertz_at(end)])[0] <= 0.1
}

fn is_hatched(project: Project, hertz: F64) -> Bool {
  project.narrow_dips().any(it => it.has(grid.point_nearest(hertz)))
}

test "a null that the table cuts off is hatched, and doesn't rise with the valley beside it" {
  (table, null) = each((ends_in_null, 293.0), (begins_in_null, 200.0))
  project = opened_on([table], smoothing: each(Smoothing.all))
  expect lifts(project, [null])[0] <= 0.1
  expect is_hatched(project, null)
}

test "a wide dip at the table's end is filled, and so is one beside a roll-off" {
  (table, hertz) = each(
    ("20 75 / 125 75 / 190 69 / 300 69", 250.0),
    ("20 75 / 4000 75 / 8000 69 / 19000 69 / 20000 50", 12000.0),
  )
  project = opened_on([table])
  expect project.narrow_dips().is_empty() and 4.0 <= lifts(project, [hertz])[0] <= 6.0
}

// A table with a row for each point, which runs from `end` to the top or the bottom of the graph.
// Its first octave is a valley or a hump, and its first `null_size` rows are lower than that.
fn cut_at(end: F64, runs_up: Bool, null_size: Int, null_depth: F64, beside: F64) -> Measurement {
  direction = if runs_up { 1.0 } else { -1.0 }
  rows = List.filled_by(point_count, index => readings.Reading {
    hertz: end * (direction * F64(index) / 48.0).exp2(),
    decibels: 75.0
      + (if index < null_size + 48 { beside } else { 0.0 })
      - (if index < null_size { null_depth } else { 0.0 }),
  })

  Measurement("Test", rows)
}

test "wherever a table stops from 100 Hz to 10 kHz, a narrow dip there is hatched and not boosted" (
  place: u8,
  runs_up: Bool,
  size: u8,
  depth: u8,
  beside: i8,
  smoothing: Smoothing,
  dip_width: DipWidth,
) {
  end = 100.0 * 100.0.pow(F64(place) / 255.0)
  null_size = dip_width.points - Int(size) % dip_width.points
  var project = Project { ..Project(), smoothing, dip_width, bank: Bank(2) }
  project.load(cut_at(end, runs_up, null_size, 3.1 + F64(depth) / 10.0, F64(beside) / 16.0))
  expect is_hatched(project, end) == shows_a_side(project.measurement(), null_size)
  expect lifts(project, [end])[0] <= 0.1
}

// A null may run off the top of the graph. All that's left is then a flat table, which is no dip,
// unless its last point is already 3 dB up the null's side.
fn shows_a_side(table: Measurement, null_size: Int) -> Bool {
  null_size < table.span.size()
    or table.levels[table.span.last] >= table.levels[table.span.first] + 3000
}

test "a null that fills all of a table's part of the graph is neither hatched nor boosted" {
  (null_size, is_dip) = each((95, true), (96, false))
  var project = Project { ..Project(), smoothing: :sixth, dip_width: :two }
  project.load(cut_at(5220.0, true, null_size, 3.1, 0.0))
  expect is_hatched(project, 5220.0) == is_dip and lifts(project, [5220.0])[0] <= 0.1
}

test "an end cuts a dip off from exactly 100 Hz to exactly 10 kHz, and is otherwise a roll-off" {
  end = each(50.0, 99.9, 100.0, 1000.0, 10000.0, 10001.0, 15000.0)
  measurement = cut_at(end, each(true, false), 4, 20.0, -6.0)
  project = Project { ..Project(), seats: Seats(measurement), smoothing: each(Smoothing.all) }
  expect is_hatched(project, end) == (100.0 <= end <= 10000.0)
}

test "a project that was saved with no extent opens, and its ends go by the nearest point" {
  (end, is_cut) = each((98.0, false), (100.0, true), (10000.0, true), (10100.0, false))
  project = saved_earlier(cut_at(end, each(true, false), 4, 20.0, -6.0))
  (before, some(after)) = json.encode(project).cut_text(`,"extent":`) else panic("it has an extent")
  opened = json.decode<Project>("{before}{after.cut('}').1 else ""}")
  expect opened.measurement().extent is none and is_hatched(opened, end) == is_cut
}

const two_dips = "20 75\n100 75\n200 67\n400 75\n3000 75\n6000 67\n12000 75\n20000 75\n"

test "a boom is still cut when the best boosts would pass the most boost" {
  expect lifts(opened_on(["{two_dips}52 75\n60 79\n69 75"]), [60.0])[0] <= -3.0
}

// A flat speaker with two dips that are an octave wide and 6 to 12 dB deep. The low one is from 160
// to 320 Hz, and the high one from 5.1 to 10.2 kHz.
data TwoDips { low: u8, high: u8, low_depth: u8, high_depth: u8 }

fn TwoDips.frequencies(self) -> List<F64> {
  [160.0 * (F64(@low) / 255.0).exp2(), 5120.0 * (F64(@high) / 255.0).exp2()]
}

fn TwoDips.project(self, max_boost: MaxBoost, rate: SampleRate) -> Project {
  var project = Project { ..opened_on([flat_table]), max_boost, bank: Bank(8, rate: rate) }
  var flaws = grid.flat
  for index, depth in [@low_depth, @high_depth] {
    for point in 0..point_count {
      share = max(0.0, 1.0 - (grid.hertz_at(point) / @frequencies()[index]).log2().abs())
      flaws[point] -= grid.to_level(share * (6.0 + F64(depth) / 42.5))
    }
  }

  project.add_flaws(flaws)
  project
}

test "whatever dips there are, the suggestions don't run out while a boom is left" (
  room: TwoDips,
  max_boost: MaxBoost,
  rate: SampleRate,
  has_own_boost: Bool,
  step: GainStep,
) {
  var project = in_steps(room.project(max_boost, rate), step)
  var hump = grid.flat
  for point in 66..=86 { hump[point] += 400 * (10 - (point - 76).abs()) }
  project.add_flaws(hump)
  if has_own_boost {
    _ = project.bank.add(Filter {
      hertz: nearest_hertz(room.frequencies()[1]),
      gain: max_boost,
      q: 1.41,
    })
  }

  project.take_all_suggestions()
  expect project.bank.is_full() or project.fit().residual(project.bank.curve())[76] < 1500
}

test "a boost that could use all of the most boost leaves room to fill another dip" {
  for lift in lifts(opened_on([two_dips]), [200.0, 6000.0]) { expect 5.0 <= lift <= 6.0 }
}

// No boost is gentler than 1 dB, so a little more than that may be left unused.
test "two wide dips that are far apart are both filled nearly to the most boost" (
  room: TwoDips,
  limit: u8,
  rate: SampleRate,
) {
  max_boost = Tenths.units(15 + Int(limit) % 46)
  for lift in lifts(room.project(max_boost, rate), room.frequencies()) {
    expect F64(max_boost) - 1.2 <= lift <= F64(max_boost)
  }
}

test "a deep dip is filled a little, if that's all that the most boost allows" {
  room = TwoDips { low: 7, high: 74, low_depth: 36, high_depth: 241 }
  for lift in lifts(room.project(1.5, :khz_96), room.frequencies()) { expect lift >= 0.9 }
}

test "any lone wide dip is boosted, under any limit that has room for the gentlest boost" (
  place: u8,
  depth: u8,
  limit: u8,
  rate: SampleRate,
  step: GainStep,
) {
  max_boost = Tenths.units(10 + Int(limit) % 111)
  var project = Project {
    ..opened_on([flat_table]),
    max_boost,
    bank: Bank(1, rate: rate, step: step),
  }

  var dip = grid.flat
  for offset in 0..48 { dip[80 + Int(place) + offset] -= 3000 + 80 * Int(depth) }
  project.add_flaws(dip)
  expect project.advice() is :add(next) and next.filter.gain > 0.0
}

fn Project.boosted_dip(self) -> BoostedDip? { most_boosted(@dip_bottoms(), @bank.curve()) }

fn warning_for(table: Str, filters: [Filter]) -> BoostedDip? {
  Project { ..opened_on([table]), bank: bank_of(filters) }.boosted_dip()
}

test "a lift of exactly 0.1 dB gets no warning, and a cut beside a boost counts" {
  boost = Filter { hertz: 198.7, gain: 0.1, q: 1.0 }
  expect warning_for(lone_null, [boost]) is none
  expect warning_for(lone_null, [boost, boost]) == BoostedDip { bottom: 159, lift: 200 }
  expect warning_for(lone_null, [boost, boost, Filter { ..boost, gain: -0.1 }]) is none
}

test "the warning names the most boosted null, and the lowest of those that tie" {
  hertz = each(null_frequencies)
  peak = Filter { hertz: nearest_hertz(hertz), gain: 3.0, q: 2.0 }
  expect warning_for(five_nulls, [peak])?.bottom == grid.point_nearest(hertz)
  shelf = Filter { shape: :low_shelf, hertz: 20000.0, gain: 3.0, q: 0.7 }
  expect warning_for(five_nulls, [shelf]) == BoostedDip { bottom: 144, lift: 3000 }
}

test "a boost beside a null is judged by the null's bottom, and not by its slope" {
  project = Project {
    ..flawed(100, -12.0, 6.0, :off),
    bank: bank_of([Filter { hertz: 500.0, gain: 3.0, q: 2.0 }]),
  }

  expect project.boosted_dip() == BoostedDip { bottom: 196, lift: project.bank.curve()[196] }
}

test "a suggested boost gets a warning once a greater width makes its dip narrow" {
  var project = Project {
    ..opened_on(["20 75\n160 75\n200 67\n250 75\n20000 75"]),
    dip_width: :twelfth,
  }

  project.take_all_suggestions()
  expect project.boosted_dip() is none
  expect Project { ..project, dip_width: :third }.boosted_dip()?.bottom == 159
}

test "a boost on a null that the table cuts off gets a warning, under any smoothing" {
  (table, null) = each((ends_in_null, 293.0), (begins_in_null, 200.0))
  bank = bank_of([Filter { hertz: nearest_hertz(null), gain: 4.0, q: 1.41 }])
  dip = Project { ..opened_on([table], smoothing: each(Smoothing.all)), bank }.boosted_dip()
  expect dip?.bottom == grid.point_nearest(null)
}

test "a list that lifts everything gets a warning just when something is hatched" (
  comb: Comb,
  width: DipWidth,
  preset: Preset,
  smoothing: Smoothing,
) {
  bank = bank_of([Filter { shape: :low_shelf, hertz: 20000.0, gain: 0.2, q: 0.7 }])
  project = Project { ..combed_project(comb, width, preset), smoothing, bank }
  match project.narrow_dips().first() {
    some(lowest) =>
      expect project.boosted_dip() is some(dip) and lowest.has(dip.bottom) and dip.lift == 200
    none => expect project.boosted_dip() is none
  }
}

// The null is at point 200, in a valley, and the table may stop at its edge. The target has a dip
// or a peak of its own at or beside it.
test "whatever the target, a null is hatched, spared and warned of, at any seat and any loudness" (
  size: u8,
  depth: u8,
  loudness: i8,
  stops_there: Bool,
  has_other_seat: Bool,
  preset: Preset,
  offset: Offset,
  target_flaw: (u8, u8, i8),
  smoothing: Smoothing,
  dip_width: DipWidth,
) {
  set_time_limit(120s)
  (level, last) = (F64(loudness), 200 + Int(size) % dip_width.points)
  end = if stops_there { grid.hertz_at(last) } else { 20000.0 }
  var plain = measure("20 {level}\n{end} {level}")
  for point in 150..min(320, plain.span.last + 1) { plain.levels[point] -= 5000 }
  var nulled = copy plain, other_speaker = measure(flat_table)
  for point in 200..=last { nulled.levels[point] -= 3000 + 80 * Int(depth) }
  first = 196 + Int(target_flaw.0) % 8
  for point in first..=first + Int(target_flaw.1) % 100 {
    other_speaker.levels[point] -= 200 * Int(target_flaw.2)
  }

  project = Project {
    ..Project(),
    seats: seats_of(if has_other_seat { [plain, nulled] } else { [nulled] }),
    target: Target { ..preset.target(), offset, pasted: other_speaker },
    smoothing,
    dip_width,
    bank: Bank(2),
  }

  (hatched, bottoms) = (project.narrow_dips(), project.dip_bottoms())
  for point in 200..=last { expect hatched.any(it => it.has(point)) and bottoms[point] }
  for lift in lifts(project, [grid.hertz_at(200), grid.hertz_at(last)]) { expect lift <= 0.1 }
}

fn in_steps(take project: Project, step: GainStep) -> Project {
  project.bank.set_step(step)
  project
}

test "in whole decibels, a boom gets a whole cut that does nearly as well" {
  var project = opened_on([boom], step: :whole)
  :add(next) = project.advice() else panic("a boom needs a cut")
  expect 55.0 < next.filter.hertz < 65.0 and [-110, -120, -130].has(next.filter.gain.units)
  project.take_suggestion(next.filter)
  expect project.bank.filters == [next.filter] and project.fit().rms(project.bank.curve()) <= 0.65
}

test "in whole decibels, a valley is filled by whole boosts" {
  var project = opened_on([shallow_dip], step: :whole)
  :add(next) = project.advice() else panic("a valley needs a boost")
  expect 180.0 < next.filter.hertz < 220.0 and [30, 40].has(next.filter.gain.units)
  project.take_all_suggestions()
  expect project.fit().rms(grid.flat).is_near(1.11, 0.01)
  expect project.fit().rms(project.bank.curve()) <= 0.45
  expect project.bank.filters.all(it => it.gain.units % 10 == 0)
}

test "an offer that was made in finer steps isn't taken" {
  var project = opened_on([boom], step: :whole)
  project.take_suggestion(Filter { hertz: 60.0, gain: -6.3, q: 2.0 })
  expect project.bank.filters.is_empty()
}

test "in coarse steps, a lone boom or wide dip still gets a suggestion that takes most of the error" (
  place: u8,
  size: u8,
  sharpness: u8,
  smoothing: Smoothing,
  is_boom: Bool,
) {
  project = if is_boom {
    flawed(place, 3.0 + F64(size) / 25.0, 1.5 + F64(sharpness) / 50.0, smoothing)
  } else {
    flawed(place, -3.0 - F64(size) / 85.0, 1.0 + F64(sharpness) / 500.0, smoothing)
  }

  expect error_left(in_steps(project, each(GainStep.half, GainStep.whole))) < 0.25
}

// One boost of 5 dB would leave no room for the other's skirt, which would round the cut up to 6.
test "a most boost that's between two steps counts as the lower one, and both dips are filled" {
  var project = Project { ..opened_on([two_dips], step: :whole), max_boost: 5.5 }
  expect lifts(project, [200.0, 6000.0]).map(lift => lift.round_to(1)) == [4.9, 4.9]
  project.take_all_suggestions()
  expect volume_cut(project.bank) == 5000
}

test "in coarse steps, a deep dip isn't topped up so far that another can't be filled" {
  table = rows_of(["20 75 / 100 75 / 200 61 / 400 75 / 1000 75 / 1500 72 / 2200 75 / 20000 75"])
  project = opened_on([table], step: each(GainStep.half, GainStep.whole))
  [deep, shallow] = lifts(project, [200.0, 1500.0]) else panic("there are two")
  expect 5.0 <= deep < 6.0 and shallow.is_near(3.0, 0.5)
}

test "in coarse steps, two wide dips that are far apart are both filled nearly to the last step" (
  room: TwoDips,
  limit: u8,
  rate: SampleRate,
  is_whole: Bool,
) {
  (max_boost, step) =
    (Tenths.units(30 + Int(limit) % 31), if is_whole { GainStep.whole } else { :half })
  usable = F64(max_boost.units / step.tenths * step.tenths) / 10.0
  for lift in lifts(in_steps(room.project(max_boost, rate), step), room.frequencies()) {
    expect usable - 1.2 <= lift <= usable
  }
}
