import ./grid { flat }

fn bumpy() -> Fit {
  var measured = flat
  for point, level in [9000, 3000, 0, 0, -4000, 9000] { measured[9 + point] = level }
  Fit { measured, unsmoothed: measured, target: flat, range: Span { first: 10, last: 13 } }
}

test "the error covers both ends of the range, and nothing outside it" {
  expect bumpy().error(flat) == 25_000_000 and bumpy().rms(flat) == 2.5
  expect bumpy().worst_miss(flat) == Miss { point: 13, level: -4000 }
}

test "a correction is added to the measurement" {
  var correction = flat
  correction[13] = 4000
  expect bumpy().corrected(correction)[13] == 0 and bumpy().rms(correction) == 1.5
  expect bumpy().worst_miss(correction) == Miss { point: 10, level: 3000 }
}

test "the error that's shown is the root mean square of the misses, in decibels" (
  levels: List<(i16, i16, i16)>,
  start: u8,
) {
  if levels.is_empty() or Int(start) + levels.size > point_count { return }
  range = Span { first: start, last: Int(start) + levels.size - 1 }
  var fit = Fit { ..bumpy(), range }, correction = flat, squares = 0.0
  for offset, (measured, change, target) in levels {
    point = range.first + offset
    (fit.measured[point], correction[point], fit.target[point]) = (measured, change, target)
    squares += ((F64(measured) + F64(change) - F64(target)) / 1000.0).powi(2)
  }

  expect fit.rms(correction).is_near((squares / F64(levels.size)).sqrt(), 1e-9)
}
