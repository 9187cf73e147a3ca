import ./dips { Band }
import ./helpers { lifts, measure, seats_of }
import ./readings
import ./rooms { Comb, combed_project, judged_curves }
import ./tables { flat_table }
import ./target { Preset }

test "a point is hatched once if it's in a narrow dip, smoothed or not, and otherwise never" (
  comb: Comb,
  width: DipWidth,
  preset: Preset,
) {
  project = Project { ..combed_project(comb, width, preset), smoothing: each(Smoothing.all) }
  ends = project.fit().ends
  curves = judged_curves(project)
  var narrow = curves.flat_map(((excess, points)) => dips.narrow_stretches(excess, ends, points))

  // The table's own levels are far above zero, where a dip has to rise 3 dB.
  (excess, levels) = (Band.of(curves[0].0, ends), Band.of(comb.measurement().levels, ends))
  for point in 0..point_count {
    if excess.narrow_dip_at(point, width.points) is none
        and levels.narrow_dip_at(point, width.points) is some(dip) {
      narrow.push(dip)
    }
  }

  hatched = project.narrow_dips()
  for point in 0..point_count {
    expect hatched.count(it => it.has(point)) == min(1, narrow.count(it => it.has(point)))
  }
}

test "a faint notch that smoothing erases still keeps its valley from being boosted" {
  comb = Comb { start: 0, count: 0, width: 0, gap: 0, depth: 0, valley_depth: 1 }
  project = Project { ..combed_project(comb, :twelfth, :flat), smoothing: :twelfth }
  expect project.narrow_dips() == [Span { first: 80, last: 80 }]
  expect lifts(project, [grid.hertz_at(80)])[0] <= 0.1
}

// The valley is 5 dB deep and two octaves wide, and one row in it is 3.1 dB or more under the rest.
test "however dense the table, a null of one row is hatched and not boosted" (
  density: u8,
  place: u8,
  depth: u8,
  smoothing: Smoothing,
  dip_width: DipWidth,
) {
  (rows_per_octave, null) = (48 + 2 * Int(density), 200.0 + F64(place))
  rows = List.filled_by(6 * rows_per_octave, index => {
    octaves = F64(index - 3 * rows_per_octave) / F64(rows_per_octave)
    level = if octaves.abs() < 1.0 { 70.0 } else { 75.0 }
    notch = if octaves == 0.0 { 3.1 + F64(depth) / 10.0 } else { 0.0 }
    readings.Reading { hertz: null * octaves.exp2(), decibels: level - notch }
  })

  project = Project {
    ..Project(),
    seats: Seats(Measurement("Test", rows)),
    smoothing,
    dip_width,
    bank: Bank(2),
  }

  expect project.narrow_dips().any(it => it.has(grid.point_nearest(null)))
  expect lifts(project, [null])[0] <= 0.1
}

test "a wide valley is filled, however dense the table and however steep its sides" (density: u8) {
  rows_per_octave = 12 + 2 * Int(density)
  rows = List.filled_by(8 * rows_per_octave, index => {
    octaves = F64(index) / F64(rows_per_octave) - 4.0
    readings.Reading {
      hertz: 400.0 * octaves.exp2(),
      decibels: if octaves.abs() < 1.0 { 70.0 } else { 75.0 },
    }
  })

  project = Project { ..Project(), seats: Seats(Measurement("Test", rows)), bank: Bank(1) }
  expect project.narrow_dips().is_empty() and lifts(project, [400.0])[0] >= 4.0
}

// The null is at point 200, in a valley, and the table may stop at its edge. The target has a dip
// or a peak of its own at or beside it.
test "whatever the target, a null is hatched, spared and warned of, at any seat and any loudness" (
  size: u8,
  depth: u8,
  loudness: i8,
  stops_there: Bool,
  has_other_seat: Bool,
  preset: Preset,
  offset: Offset,
  target_flaw: (u8, u8, i8),
  smoothing: Smoothing,
  dip_width: DipWidth,
) {
  set_time_limit(120s)
  (level, last) = (F64(loudness), 200 + Int(size) % dip_width.points)
  end = if stops_there { grid.hertz_at(last) } else { 20000.0 }
  var plain = measure("20 {level}\n{end} {level}")
  for point in 150..min(320, plain.span.last + 1) { plain.levels[point] -= 5000 }
  var nulled = copy plain, other_speaker = measure(flat_table)
  for point in 200..=last { nulled.levels[point] -= 3000 + 80 * Int(depth) }
  first = 196 + Int(target_flaw.0) % 8
  for point in first..=first + Int(target_flaw.1) % 100 {
    other_speaker.levels[point] -= 200 * Int(target_flaw.2)
  }

  project = Project {
    ..Project(),
    seats: seats_of(if has_other_seat { [plain, nulled] } else { [nulled] }),
    target: Target { ..preset.target(), offset, pasted: other_speaker },
    smoothing,
    dip_width,
    bank: Bank(2),
  }

  (hatched, bottoms) = (project.narrow_dips(), project.dip_bottoms())
  for point in 200..=last { expect hatched.any(it => it.has(point)) and bottoms[point] }
  for lift in lifts(project, [grid.hertz_at(200), grid.hertz_at(last)]) { expect lift <= 0.1 }
}
