import ./cookbook
import ./grid { Point }

test "a peak an octave wide has half of its gain half an octave from its center" {
  curve = curve_of(Filter { hertz: 80.0, gain: -6.0, q: 1.41 }, :khz_48)
  expect curve[96] == -6000
  expect (curve[72] + 3000).abs() < 15 and (curve[120] + 3000).abs() < 15
  expect curve[480] == 0
}

test "a shelf has half of its gain at its corner, and all of it on one side" {
  low = curve_of(Filter { shape: :low_shelf, hertz: 640.0, gain: 4.0, q: 0.71 }, :khz_48)
  high = curve_of(Filter { shape: :high_shelf, hertz: 640.0, gain: 4.0, q: 0.71 }, :khz_48)
  expect (low[0], low[240], low[480]) == (4000, 2000, 0)
  expect (high[0], high[240], high[480]) == (0, 2000, 4000)
}

test "a curve matches the cookbook's" (filter: Filter, rate: SampleRate, point: Point) {
  curve = curve_of(filter, rate)
  for at in [point, grid.point_nearest(F64(filter.hertz) * 1.1)] {
    expected = cookbook.decibels_at(filter, rate, grid.hertz_at(at))
    expect grid.to_decibels(curve[at]).is_near(expected, 0.001)
  }
}

test "the coefficients give the cookbook's response" (filter: Filter, point: Point) {
  hertz = grid.hertz_at(point)
  angle = math.tau * hertz / 48000.0
  Coefficients { feedforward: b, feedback: a } = Response(filter, :khz_48).coefficients()
  ratio =
    cookbook.magnitude((b[0], b[1], b[2]), angle) / cookbook.magnitude((a[0], a[1], a[2]), angle)
  expect (20.0 * ratio.log10()).is_near(cookbook.decibels_at(filter, :khz_48, hertz), 0.001)
}
