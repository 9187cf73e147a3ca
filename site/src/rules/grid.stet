// Every curve is sampled at the same points, evenly spaced in pitch over ten octaves from 20 Hz.

pub const points_per_octave = 48
pub const point_count = 10 * points_per_octave + 1
const lowest_hertz = 20.0

pub type Point = Int where 0 <= it < point_count

// Loudness is counted in whole thousandths of a decibel. Sums of levels are then exact, and don't
// depend on their order.
pub type Level = Int
pub const one_decibel = 1000
pub const one_tenth = one_decibel / 10

pub type Curve = List<Level> where it.size == point_count

pub const flat: Curve = List.filled(point_count, 0)

pub fn added(a: Curve, b: Curve) -> Curve {
  List.filled_by(point_count, point => a[point] + b[point])
}

pub fn subtracted(a: Curve, b: Curve) -> Curve {
  List.filled_by(point_count, point => a[point] - b[point])
}

// Whether something holds at each point.
pub type Marks = List<Bool> where it.size == point_count

pub fn marked_in_any(each_marks: [Marks]) -> Marks {
  claim every point in 0..point_count {
    result[point] == (any marks in each_marks { marks[point] })
  }

  List.filled_by(point_count, point => each_marks.any(marks => marks[point]))
}

// A run of points that includes both of its ends.
pub data Span { first: Point, last: Point } where first <= last

pub fn Span.has(self, point: Int) -> Bool { @first <= point <= @last }

pub fn Span.size(self) -> Int { @last - @first + 1 }

// The points that are in every one of the spans, if there are any.
pub fn overlap(spans: [Span]) -> Span? {
  claim every point in 0..point_count {
    (result is some(shared) and shared.has(point)) == (every span in spans { span.has(point) })
  }

  first = spans.map(it => it.first).max() else 0
  last = spans.map(it => it.last).min() else point_count - 1
  if first <= last { Span { first, last } } else { none }
}

pub fn farthest_from_zero(curve: Curve, span: Span) -> Point {
  var found = span.first
  for point in span.first..=span.last {
    if curve[point].abs() > curve[found].abs() { found = point }
  }

  found
}

pub fn hertz_of(position: F64) -> F64 { lowest_hertz * (position / F64(points_per_octave)).exp2() }

pub fn hertz_at(point: Int) -> F64 { hertz_of(F64(point)) }

// Where a frequency falls on the grid, which may be between two points or beyond either end.
pub fn position_of(hertz: F64) -> F64 { (hertz / lowest_hertz).log2() * F64(points_per_octave) }

pub fn point_at(position: F64) -> Point { position.round().to_int_clamped(0, point_count - 1) }

pub fn point_nearest(hertz: F64) -> Point { point_at(position_of(hertz)) }

pub fn to_level(decibels: F64) -> Level {
  (decibels * F64(one_decibel)).round().to_int() else panic("a loudness is always finite")
}

pub fn to_decibels(level: Level) -> F64 { F64(level) / F64(one_decibel) }

expect hertz_at(0) == 20.0 and hertz_at(48) == 40.0 and hertz_at(480) == 20480.0
expect point_nearest(5.0) == 0 and point_nearest(96000.0) == 480
expect to_level(-1.2346) == -1235

test "a point is the nearest to its own frequency" {
  point = each(0..point_count)
  expect point_nearest(hertz_at(point)) == point
}
