import ./helpers { measure }

test "the error is scored only where there's a measurement" {
  var project = Project { ..Project(), measurement: measure("20 70\n320 70") }
  expect project.fit().range == Span { first: 56, last: 192 }
  project.range = Span { first: 300, last: 400 }
  expect project.fit().range == Span { first: 0, last: 192 }
}

test "no smoothing gets a dip boosted that's just under the chosen width" {
  var project = Project {
    ..Project(),
    measurement: measure("20 70\n20k 70"),
    smoothing: each(Smoothing.all),
    dip_width: each(DipWidth.all),
  }

  depth = each(1500, 4000, 20000)
  for point in 200..200 + project.dip_width.points - 1 {
    project.measurement.levels[point] -= depth
  }

  expect project.advice() is :nothing_helps
}

test "the range starts where a new speaker's bass does, up to 120 Hz" {
  (table, first) =
    each(("20 70\n20k 70", 0), ("20 22\n80 70\n20k 70", 93), ("20 10\n400 70\n20k 70", 124))
  var project = Project()
  project.load(measure(table))
  expect project.range == Span { first, last: 463 }
}
