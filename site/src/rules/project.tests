import ./helpers { five_nulls, measure, null_frequencies, treble_dip, valley }

test "the error is scored only where there's a measurement" {
  var project = Project { ..Project(), measurement: measure("20 70\n320 70") }
  expect project.fit().range == Span { first: 56, last: 192 }
  project.range = Span { first: 300, last: 400 }
  expect project.fit().range == Span { first: 0, last: 192 }
}

test "no smoothing gets a dip boosted that's just under the chosen width" {
  var project = Project {
    ..Project(),
    measurement: measure("20 70\n20k 70"),
    smoothing: each(Smoothing.all),
    dip_width: each(DipWidth.all),
  }

  depth = each(1500, 4000, 20000)
  for point in 200..200 + project.dip_width.points - 1 {
    project.measurement.levels[point] -= depth
  }

  expect project.advice() is :nothing_helps
}

test "the range starts where a new speaker's bass does, up to 120 Hz" {
  (table, first) =
    each(("20 70\n20k 70", 0), ("20 22\n80 70\n20k 70", 93), ("20 10\n400 70\n20k 70", 124))
  var project = Project()
  project.load(measure(table))
  expect project.range == Span { first, last: 463 }
}

fn opened_on(table: Str, smoothing: Smoothing) -> Project {
  var project = Project()
  project.load(measure(table))
  Project { ..project, smoothing }
}

// The decibels by which "Add all that help" lifts each frequency.
fn lifts(take project: Project, frequencies: [F64]) -> List<F64> {
  project.take_all_suggestions()
  curve = project.bank.curve()
  frequencies.map(hertz => grid.to_decibels(curve[grid.point_nearest(hertz)]))
}

test "nulls that smoothing blends into a valley aren't boosted" {
  project = opened_on(each(five_nulls, valley + "200 55"), each(Smoothing.all))
  expect project.advice() is :nothing_helps
}

test "a valley with no null in it is filled under any smoothing" {
  expect 4.0 <= lifts(opened_on(valley, each(Smoothing.all)), [200.0])[0] <= 6.0
}

test "a wide dip is filled, and the smoothed nulls far from it are spared" {
  project = opened_on(five_nulls + treble_dip, :sixth)
  expect 4.0 <= lifts(project, [4000.0])[0] <= 6.0
  for lift in lifts(project, null_frequencies) { expect lift <= 0.1 }
}

test "under smoothing, the chosen width still decides whether a dip is filled" {
  project = opened_on("20 75\n160 75\n200 67\n250 75\n20000 75", :twelfth)
  expect project.advice() is :nothing_helps
  expect 5.0 <= lifts(Project { ..project, dip_width: :twelfth }, [200.0])[0] <= 6.0
}
