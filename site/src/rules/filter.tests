import ./cookbook
import ./response { SampleRate }

// The prover can't follow a logarithm, but there are few enough frequencies to try them all.
test "every frequency that a filter can have is within half a step of its center" {
  half_step = (1.0 / 96.0).exp2()
  for tenths in 200..=200_000 {
    center = Filter { hertz: Tenths.units(tenths), gain: 1.0, q: 1.0 }.center()
    ratio = F64(tenths) / (200.0 * (F64(center) / 48.0).exp2())
    expect 1.0 / half_step <= ratio <= half_step
  }
}

test "by the cookbook, a peak in the bass has half of its gain at each end of its width" (
  gain: Gain,
  q: Quality,
  rate: SampleRate,
) {
  peak = Filter { hertz: 100.0, gain, q }
  edge = 100.0 * (each(-0.5, 0.5) * peak.octaves()).exp2()
  expect cookbook.decibels_at(peak, rate, edge).is_near(F64(gain) / 2.0, 0.01)
}
