import ./helpers { measure }

test "the error is scored only where there's a measurement" {
  var project = Project { ..Project(), seats: Seats(measure("20 70\n320 70")) }
  expect project.fit().range == Span { first: 56, last: 192 }
  project.range = Span { first: 300, last: 400 }
  expect project.fit().range == Span { first: 0, last: 192 }
}

// Reads a label such as "2/3 octave".
fn points_in(label: Str) -> Int? {
  (top, bottom) = label.cut(' ').0.cut('/')
  48 * (try top.to_int()) / (try (bottom else "1").to_int())
}

test "each width and each smoothing is as wide as its label says" {
  for width in DipWidth.all { expect points_in(width.label) == width.points }
  for smoothing in Smoothing.all {
    if smoothing != :off { expect points_in(smoothing.label) == 2 * smoothing.reach }
  }
}

test "the range starts where a new speaker's bass does, up to 120 Hz" {
  (table, first) =
    each(("20 70\n20k 70", 0), ("20 22\n80 70\n20k 70", 93), ("20 10\n400 70\n20k 70", 124))
  var project = Project()
  project.load(measure(table))
  expect project.range == Span { first, last: 463 }
}
