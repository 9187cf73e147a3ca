// What one filter does to each frequency.
//
// The filters are the biquads of the Audio EQ Cookbook, which most equalizers use. Such a filter
// behaves exactly as a simple analog one does on a warped scale of frequency, and it's worked out
// that way here, since that's quicker and loses no precision in the bass.
import math { pi }
import ./filter { Filter, Shape }
import ./grid { Curve, Level, point_count }

pub table SampleRate | hertz: F64 | label: Str {
  khz_44             | 44100.0    | "44.1 kHz"
  khz_48             | 48000.0    | "48 kHz"
  khz_96             | 96000.0    | "96 kHz"
}

// The warped scale runs from 0, at 0 Hz, to infinity, at half of the sample rate.
pub fn SampleRate.warp(self, hertz: F64) -> F64 { (pi * hertz / @hertz).tan() }

const warped_grids: List<List<F64>> = SampleRate.all.map(rate => {
  List.filled_by(point_count, point => rate.warp(grid.hertz_at(point)))
})

pub fn SampleRate.warp_point(self, point: Int) -> F64 { warped_grids[Int(self)][point] }

// The parts of a filter's formula that are the same at every frequency.
pub type Response { shape: Shape, center: F64, amplitude: F64, q: F64 }

pub fn Response.new(filter: Filter, rate: SampleRate) -> Response {
  Response {
    shape: filter.shape,
    center: rate.warp(F64(filter.hertz)),
    amplitude: 10.0.pow(F64(filter.gain) / 40.0),
    q: F64(filter.q),
  }
}

pub fn Response.at(self, warped: F64) -> Level {
  a = @amplitude
  ratio_squared = (warped / @center).powi(2)
  damping = ratio_squared / (@q * @q)
  detuning = (1.0 - ratio_squared).powi(2)
  upper = (a - ratio_squared).powi(2) + a * damping
  lower = (1.0 - a * ratio_squared).powi(2) + a * damping
  power = match @shape {
    :peak => (detuning + damping * a * a) / (detuning + damping / (a * a))
    :low_shelf => a * a * upper / lower
    :high_shelf => a * a * lower / upper
  }

  grid.to_level(10.0 * power.log10())
}

// The filter's own curve, as it is when it's switched on.
pub fn curve_of(filter: Filter, rate: SampleRate) -> Curve {
  response = Response(filter, rate)
  List.filled_by(point_count, point => response.at(rate.warp_point(point)))
}

// The six numbers by which a digital filter is run.
pub data Coefficients { feedforward: List<F64>, feedback: List<F64> }

pub fn Response.coefficients(self) -> Coefficients {
  a = @amplitude
  slope = a.sqrt() / @q
  (top, bottom) = match @shape {
    :peak => (@unwarp(1.0, a / @q, 1.0), @unwarp(1.0, 1.0 / (a * @q), 1.0))
    :low_shelf => (@unwarp(a, a * slope, a * a), @unwarp(a, slope, 1.0))
    :high_shelf => (@unwarp(a * a, a * slope, a), @unwarp(1.0, slope, a))
  }

  Coefficients { feedforward: top, feedback: bottom }
}

// The bilinear transform of an analog filter's quadratic.
fn Response.unwarp(self, square: F64, linear: F64, constant: F64) -> List<F64> {
  (middle, last) = (linear * @center, constant * @center * @center)
  [square + middle + last, 2.0 * (last - square), square - middle + last]
}
