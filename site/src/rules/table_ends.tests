// A dip at either end of a table, which may be a null that was cut off or a roll-off.
import ./bank { Bank }
import ./grid { Span }
import ./helpers { is_hatched, lifts, opened_on }
import ./measurement { Measurement, Smoothing }
import ./project { DipWidth, Project }
import ./readings
import ./rooms { cut_at }
import ./seats { Seats }
import ./tables { begins_in_null, ends_in_null }

// A null may run off the top of the graph. All that's left is then a flat table, which is no dip,
// unless its last point is already 3 dB up the null's side.
fn shows_a_side(table: Measurement, null_size: Int) -> Bool {
  null_size < table.span.size()
    or table.levels[table.span.last] >= table.levels[table.span.first] + 3000
}

test "a null at the end of a table isn't taken for a wide dip" {
  expect lifts(opened_on(["20 75\n185 75\n195 60\n200 62"]), [195.0])[0] <= 0.1
}

test "a lone dip at either end of a table isn't boosted unless it was measured to be wide" (
  width: u8,
  depth: u8,
  smoothing: Smoothing,
  dip_width: DipWidth,
) {
  span = each(Span { first: 0, last: 480 }, Span { first: 60, last: 400 })
  (end, size) = (each(span.first, span.last), dip_width.points - Int(width) % dip_width.points)
  rows = List.filled_by(span.size(), index => {
    point = span.first + index
    dip = if (point - end).abs() < size { 2.0 + F64(depth) / 10.0 } else { 0.0 }
    readings.Reading { hertz: grid.hertz_at(point), decibels: 75.0 - dip }
  })

  project = Project {
    seats: Seats(Measurement("Test", rows)),
    bank: Bank(2),
    range: span,
    smoothing,
    dip_width,
  }

  expect lifts(project, [grid.hertz_at(end)])[0] <= 0.1
}

test "a null that the table cuts off is hatched, and doesn't rise with the valley beside it" {
  (table, null) = each((ends_in_null, 293.0), (begins_in_null, 200.0))
  project = opened_on([table], smoothing: each(Smoothing.all))
  expect lifts(project, [null])[0] <= 0.1
  expect is_hatched(project, null)
}

test "a wide dip at the table's end is filled, and so is one beside a roll-off" {
  (table, hertz) = each(
    ("20 75 / 125 75 / 190 69 / 300 69", 250.0),
    ("20 75 / 4000 75 / 8000 69 / 19000 69 / 20000 50", 12000.0),
  )
  project = opened_on([table])
  expect project.narrow_dips().is_empty() and 4.0 <= lifts(project, [hertz])[0] <= 6.0
}

test "wherever a table stops from 100 Hz to 10 kHz, a narrow dip there is hatched and not boosted" (
  place: u8,
  runs_up: Bool,
  size: u8,
  depth: u8,
  beside: i8,
  smoothing: Smoothing,
  dip_width: DipWidth,
) {
  end = 100.0 * 100.0.pow(F64(place) / 255.0)
  null_size = dip_width.points - Int(size) % dip_width.points
  var project = Project { ..Project(), smoothing, dip_width, bank: Bank(2) }
  project.load(cut_at(end, runs_up, null_size, 3.1 + F64(depth) / 10.0, F64(beside) / 16.0))
  expect is_hatched(project, end) == shows_a_side(project.measurement(), null_size)
  expect lifts(project, [end])[0] <= 0.1
}

test "a null that fills all of a table's part of the graph is neither hatched nor boosted" {
  (null_size, is_dip) = each((95, true), (96, false))
  var project = Project { ..Project(), smoothing: :sixth, dip_width: :two }
  project.load(cut_at(5220.0, true, null_size, 3.1, 0.0))
  expect is_hatched(project, 5220.0) == is_dip and lifts(project, [5220.0])[0] <= 0.1
}

test "an end cuts a dip off from exactly 100 Hz to exactly 10 kHz, and is otherwise a roll-off" {
  end = each(50.0, 99.9, 100.0, 1000.0, 10000.0, 10001.0, 15000.0)
  measurement = cut_at(end, each(true, false), 4, 20.0, -6.0)
  project = Project { ..Project(), seats: Seats(measurement), smoothing: each(Smoothing.all) }
  expect is_hatched(project, end) == (100.0 <= end <= 10000.0)
}
