// Where things go on the graph. It has two lanes that share a frequency axis, with the speaker's
// response above and the filters below.
import ../rules/grid { Curve, Span, point_count }
import ../rules/sofa { Sofa }

// A lane shows from `low` decibels at its `bottom` to `high` at its `top`.
pub data Lane { top: F64, bottom: F64, low: F64, high: F64 }

pub data Plot { width: F64, speaker: Lane }

pub const height = 500.0
pub const left = 34.0
pub const filter_lane = Lane { top: 272.0, bottom: 476.0, low: -17.0, high: 17.0 }
pub const whole = Span { first: 0, last: point_count - 1 }

// The scale doesn't depend on the filters, so it holds still while one is dragged. A roll-off or a
// null that's far under the target runs off the bottom.
pub fn Plot.new(width: F64, sofa: Sofa) -> Plot {
  (fit, span) = (sofa.average, sofa.average.span)
  var (measured_low, measured_high) = extremes(fit.measured, span)
  for seat in sofa.seats {
    (seat_low, seat_high) = extremes(sofa.aligned(seat), span)
    (measured_low, measured_high) = (min(measured_low, seat_low), max(measured_high, seat_high))
  }

  (target_low, target_high) = extremes(fit.target, span)
  low = (measured_low - 2.0).clamp(target_low - 15.0, target_low - 8.0)
  high = max(measured_high + 3.0, target_high + 8.0)
  Plot { width, speaker: Lane { top: 4.0, bottom: 260.0, low, high } }
}

pub fn extremes(curve: Curve, span: Span) -> (F64, F64) {
  levels = curve[span.first..span.last + 1].sorted()
  (grid.to_decibels(levels[0]), grid.to_decibels(levels[levels.size - 1]))
}

pub fn Plot.right(self) -> F64 { @width - 12.0 }

pub fn Plot.x(self, position: F64) -> F64 { left + position * (@right() - left) / F64(whole.last) }

pub fn Plot.x_of_hertz(self, hertz: F64) -> F64 { @x(grid.position_of(hertz)) }

pub fn Plot.position_at(self, x: F64) -> F64 { (x - left) * F64(whole.last) / (@right() - left) }

pub fn Plot.octave_width(self) -> F64 { @x(F64(grid.points_per_octave)) - left }

pub fn Lane.decibel_height(self) -> F64 { (@bottom - @top) / (@high - @low) }

pub fn Lane.y(self, decibels: F64) -> F64 { @top + (@high - decibels) * @decibel_height() }

pub fn Lane.decibels_at(self, y: F64) -> F64 { @high - (y - @top) / @decibel_height() }

// The round numbers of decibels that get a line.
pub fn Lane.ticks(self) -> List<Int> {
  step = 5 * ((@high - @low) / 45.0).ceil().to_int_clamped(1, 100)
  first = @low.ceil().to_int_clamped().ceil_div(step)
  last = @high.floor().to_int_clamped().floor_div(step)
  List.filled_by(last - first + 1, i => (first + i) * step)
}

// The corners of a curve, as an SVG's `points` has them.
pub fn Plot.line(self, lane: Lane, curve: Curve, span: Span) -> Text {
  @corners(lane, curve, span).join(" ")
}

// The outline of the space between two curves.
pub fn Plot.band(self, lane: Lane, one: Curve, other: Curve, span: Span) -> Text {
  (@corners(lane, one, span) + @corners(lane, other, span).reversed()).join(" ")
}

fn Plot.corners(self, lane: Lane, curve: Curve, span: Span) -> List<Text> {
  List.filled_by(span.size(), i => {
    point = span.first + i
    "{@x(F64(point)).to_fixed(1)},{lane.y(grid.to_decibels(curve[point])).to_fixed(1)}"
  })
}

expect filter_lane.ticks() == [-15, -10, -5, 0, 5, 10, 15]
expect filter_lane.y(5.0) == 344.0 and filter_lane.decibels_at(344.0) == 5.0
