// The response that the owner wants.
import ./filter { Tenths }
import ./grid { Curve, Level, Span, point_count }
import ./measurement { Measurement }

pub type BassLift = Tenths where 0.0 <= it <= 10.0
pub type Tilt = Tenths where -2.0 <= it <= 1.0
pub type Offset = Tenths where -12.0 <= it <= 12.0

// `bass` and `offset` are in decibels, and `tilt` is in decibels per octave. They're added to the
// owner's own table, if he has pasted one.
pub data Target {
  bass: BassLift = 0.0,
  tilt: Tilt = 0.0,
  offset: Offset = 0.0,
  pasted: Measurement? = none,
}

pub table Preset | label: Str | bass: BassLift | tilt: Tilt {
  flat           | "Flat"     | 0.0            | 0.0
  warm           | "Warm"     | 3.0            | -0.4
  bassy          | "Bassy"    | 6.0            | -0.6
}

pub fn Preset.target(self) -> Target { Target { bass: @bass, tilt: @tilt } }

// The bass lift is half done at this frequency.
const bass_corner = 160.0

// A microphone's overall level is arbitrary. So the target is put where half of the measurement is
// above it, which a boom or a null hardly shifts, and is then moved by its offset.
pub fn Target.curve_for(self, measurement: Measurement) -> Curve {
  shape = List.filled_by(point_count, point => @shape_at(point))
  level = median_gap(measurement.levels, shape, measurement.span) + grid.to_level(F64(@offset))
  shape.map(it => it + level)
}

fn Target.shape_at(self, point: Int) -> Level {
  hertz = grid.hertz_at(point)
  lift = F64(@bass) / (1.0 + (hertz / bass_corner).powi(3))
  own = if @pasted is some(table) { table.levels[point] } else { 0 }
  own + grid.to_level(lift + F64(@tilt) * (hertz / bass_corner).log2())
}

fn median_gap(measured: [Level], shape: [Level], span: Span) -> Level {
  gaps = List.filled_by(span.size(), i => measured[span.first + i] - shape[span.first + i])
  gaps.sorted()[gaps.size / 2]
}
