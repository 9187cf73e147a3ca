import ./dips { CutEnds }
import ./grid { Span, point_nearest }
import ./helpers { measure }
import ./tables { bass_only, boom, flat_table, quiet_boom }

// At the point nearest to 60 Hz, the three are at 86.967, 70.983 and 75 dB.
test "the average is the plain mean of the decibels" {
  mean = average([measure(boom), measure(quiet_boom), measure(flat_table)])
  expect mean.name == "Average of 3 seats"
  expect [point_nearest(1000.0), point_nearest(60.0)].map(it => mean.levels[it]) == [71666, 77650]
}

test "it covers only what all the seats do, and is level past that" {
  mean = average([measure(bass_only), measure("60 81 / 90 75 / 300 75 / 600 95")])
  expect mean.span == Span { first: 76, last: 188 }
  expect mean.levels[0] == mean.levels[76] and mean.levels[480] == mean.levels[188]
}

test "its ends cut off a dip just where a pasted table's would" {
  (start, first) = each(("99.9", none), ("100", some(111)))
  late = measure("{start} 75 / 20000 75")
  expect average([measure(bass_only), late]).cut_ends() == CutEnds { first, last: 188 }
  saved_earlier = Measurement { ..measure(bass_only), extent: none }
  expect average([saved_earlier, measure(boom)]).cut_ends() == CutEnds { last: 188 }
}

test "the order of the seats doesn't matter" (rows: [(u8, i8, u8, i8); 3]) {
  [a, b, c] = rows.map(((low, bass, high, treble)) => {
    measure("{20 + Int(low)} {bass} / {1000 + 70 * Int(high)} {treble}")
  }) else panic("there are three")

  expect average([a, b, c]) == average([c, a, b]) and average([a, b, c]) == average([b, a, c])
}
