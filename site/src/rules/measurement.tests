import ./helpers { measure }

test "a sparse table is joined by lines that are straight in pitch, and held past its ends" {
  found = measure("40 70\n160 80\n320 60")
  expect found.span == Span { first: 48, last: 192 }
  expect [0, 48, 96, 144, 168, 192, 480].map(point => found.levels[point])
    == [70000, 70000, 75000, 80000, 70000, 60000, 60000]
}

test "order doesn't matter, repeats are averaged, and 0 Hz is left out" {
  expect measure("160 80\n40 68\n0 12\n40 72") == measure("40 70\n160 80")
}

test "readings outside the grid still shape its ends" {
  found = measure("10 60\n40 70\n40960 70")
  expect found.span == Span { first: 0, last: 480 } and found.levels[0] == 65000
}

test "the cut ends go by the lowest and highest rows that have a pitch" {
  expect measure("320 70\n0 12\n160 70").cut_ends() == CutEnds { first: 144, last: 192 }
  expect measure("99.9 70\n100 70\n10000 70\n10001 70").cut_ends() == CutEnds {}
}

test "a table that draws no line is refused" {
  expect measure("hello") fails Unusable.no_rows
  expect measure(
    each("100 70", "100 70\n100 72", "1 70\n10 70", "30k 1\n40k 2", "0 5")
  ) fails Unusable.out_of_range
}

test "smoothing spreads a spike over its neighbors" {
  var spiked = measure("20 0\n20k 0")
  spiked.levels[100] = 5000
  expect spiked.smoothed(:off) == spiked.levels
  expect spiked.smoothed(:twelfth)[97..104] == [0, 1000, 1000, 1000, 1000, 1000, 0]
}

test "no level is beyond the readings" (pairs: List<(u16, i8)>) {
  rows = pairs.map(((hertz, level)) => Reading { hertz: F64(hertz), decibels: F64(level) })
  found = Measurement("Test", rows) catch _ { return }
  for level in found.levels {
    expect pairs.any(it => Int(it.1) * 1000 <= level) and pairs.any(it => Int(it.1) * 1000 >= level)
  }
}
