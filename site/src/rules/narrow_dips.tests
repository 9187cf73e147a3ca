import ./helpers { lifts, measure, opened_on }
import ./measurement { Smoothing }
import ./project { DipWidth, Project }
import ./rooms { add_flaws, flawed }
import ./seats { Seats }
import ./tables { five_nulls, flat_table, null_frequencies, treble_dip, valley }

test "no smoothing gets a dip boosted that's just under the chosen width" {
  var project = Project {
    ..Project(),
    seats: Seats(measure("20 70\n20k 70")),
    smoothing: each(Smoothing.all),
    dip_width: each(DipWidth.all),
  }

  depth = each(1500, 4000, 20000)
  var dip = grid.flat
  for point in 200..200 + project.dip_width.points - 1 { dip[point] -= depth }
  add_flaws(edit project, dip)
  expect project.advice() is :nothing_helps
}

test "nulls that smoothing blends into a valley aren't boosted" {
  project = opened_on([each(five_nulls, valley + "200 55")], smoothing: each(Smoothing.all))
  expect project.advice() is :nothing_helps
}

test "a valley with no null in it is filled under any smoothing" {
  expect 4.0 <= lifts(opened_on([valley], smoothing: each(Smoothing.all)), [200.0])[0] <= 6.0
}

test "a wide dip is filled, and the smoothed nulls far from it are spared" {
  project = opened_on([five_nulls + treble_dip], smoothing: each(Smoothing.all))
  expect 4.0 <= lifts(project, [4000.0])[0] <= 6.0
  for lift in lifts(project, null_frequencies) { expect lift <= 0.1 }
}

test "under smoothing, the chosen width still decides whether a dip is filled" {
  project = opened_on(["20 75\n160 75\n200 67\n250 75\n20000 75"], smoothing: :twelfth)
  expect project.advice() is :nothing_helps
  expect 5.0 <= lifts(Project { ..project, dip_width: :twelfth }, [200.0])[0] <= 6.0
}

test "a shallow narrow dip isn't filled by a boost that's aimed at its slope" {
  expect flawed(100, -1.9, 5.0, :off).advice() is :nothing_helps
}

// The dip is a V or a bell, and is from 60% to 95% of the chosen width at half of its depth.
test "no lone dip that's narrower than the chosen width is boosted, whatever its depth and shape" (
  place: u8,
  narrowness: u8,
  smoothing: Smoothing,
  dip_width: DipWidth,
  is_bell: Bool,
) {
  var project = Project { ..opened_on([flat_table], smoothing: smoothing), dip_width }
  (bottom, depth) = (110 + Int(place), each(1.3, 1.9, 2.5, 8.0))
  half_width = F64(dip_width.points) * (0.95 - F64(narrowness) / 730.0) / 2.0
  var dip = grid.flat
  for point in 0..point_count {
    away = F64((point - bottom).abs()) / half_width
    share = if is_bell { 1.0 / (1.0 + away * away) } else { max(0.0, 1.0 - away / 2.0) }
    dip[point] -= grid.to_level(depth * share)
  }

  add_flaws(edit project, dip)
  expect lifts(project, [grid.hertz_at(bottom)])[0] <= 0.1
}

test "a null that falls between two points of the graph isn't boosted" {
  rows = each(
    "195.8 70\n197.2 70\n198.6 70\n200 64\n201.5 70\n203 70",
    "197.5 70\n198 70\n198.5 70\n199 70\n199.5 70\n200 55\n200.5 70\n201 70",
  )
  expect lifts(opened_on([valley + rows]), [200.0])[0] <= 0.1
}
