// A slow model for the tests: the Audio EQ Cookbook's formulas, just as they're printed there.
import math { tau }
import ./filter { Filter }
import ./response { SampleRate }

pub fn magnitude(terms: (F64, F64, F64), angle: F64) -> F64 {
  real = terms.0 + terms.1 * angle.cos() + terms.2 * (2.0 * angle).cos()
  real.hypot(terms.1 * angle.sin() + terms.2 * (2.0 * angle).sin())
}

pub fn decibels_at(filter: Filter, rate: SampleRate, hertz: F64) -> F64 {
  a = 10.0.pow(F64(filter.gain) / 40.0)
  w0 = tau * F64(filter.hertz) / rate.hertz
  c = w0.cos()
  alpha = w0.sin() / (2.0 * F64(filter.q))
  s = 2.0 * a.sqrt() * alpha
  (p, m) = (a + 1.0, a - 1.0)
  (top, bottom) = match filter.shape {
    :peak =>
      ((1.0 + alpha * a, -2.0 * c, 1.0 - alpha * a), (1.0 + alpha / a, -2.0 * c, 1.0 - alpha / a))
    :low_shelf => (
      (a * (p - m * c + s), 2.0 * a * (m - p * c), a * (p - m * c - s)),
      (p + m * c + s, -2.0 * (m + p * c), p + m * c - s),
    )
    :high_shelf => (
      (a * (p + m * c + s), -2.0 * a * (m + p * c), a * (p + m * c - s)),
      (p - m * c + s, 2.0 * (m - p * c), p - m * c - s),
    )
  }

  angle = tau * hertz / rate.hertz
  20.0 * (magnitude(top, angle) / magnitude(bottom, angle)).log10()
}
