import ./grid { flat }

fn bumpy() -> Fit {
  var measured = flat
  for point, level in [9000, 3000, 0, 0, -4000, 9000] { measured[9 + point] = level }
  Fit { measured, unsmoothed: measured, target: flat, range: Span { first: 10, last: 13 } }
}

test "the error covers both ends of the range, and nothing outside it" {
  expect bumpy().error(flat) == 25_000_000 and bumpy().rms(flat) == 2.5
  expect bumpy().worst_miss(flat) == Miss { point: 13, level: -4000 }
}

test "a correction is added to the measurement" {
  var correction = flat
  correction[13] = 4000
  expect bumpy().corrected(correction)[13] == 0 and bumpy().rms(correction) == 1.5
  expect bumpy().worst_miss(correction) == Miss { point: 10, level: 3000 }
}
