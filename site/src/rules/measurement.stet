// A table of readings, moved onto the grid.
import ./dips { CutEnds }
import ./grid { Curve, Point, Span, point_count }
import ./readings { Reading }

// `span` is what the table covers. Outside it, `levels` stay as they are at its ends.
pub data Measurement {
  name: Text,
  levels: Curve,
  span: Span,
  scatter: Scatter = Scatter {},
  extent: Extent? = none,
}

// The table's lowest and highest frequencies, which `span` rounds. Older projects lack them.
pub data Extent { lowest: F64, highest: F64 }

type Margins = List<Size> where it.size == point_count

// How far the rows that are nearest to each point go below and above its level. A level is an
// average, which can hide a sharp null.
pub data Scatter {
  below: Margins = List.filled(point_count, 0),
  above: Margins = List.filled(point_count, 0),
}

pub table Unusable | message: Str {
  no_rows          | "No rows were found. Each line needs a frequency and then a loudness, such as 63 78.5."
  out_of_range     | "The table needs at least two different frequencies from 20 Hz to 20 kHz."
}

// The average of the readings that are nearest to one point.
data Knot { position: F64, decibels: F64 }

// The rows can be in any order, and can repeat a frequency.
pub fn Measurement.new(name: Str, rows: [Reading]) -> Measurement {
  if rows.is_empty() { fail Unusable.no_rows }
  knots = knots_of(rows)
  [lowest, .., highest] = knots else fail Unusable.out_of_range
  (first, last) = (grid.point_at(lowest.position), grid.point_at(highest.position))
  if first >= last { fail Unusable.out_of_range }

  levels = List.filled_by(point_count, point => grid.to_level(interpolate(knots, F64(point))))
  Measurement {
    name,
    levels,
    span: Span { first, last },
    scatter: scatter_of(rows, levels),
    extent: extent_of(rows),
  }
}

fn extent_of(rows: [Reading]) -> Extent? {
  pitched = rows.map(it => it.hertz).filter(it => grid.position_of(it).is_finite())
  Extent { lowest: try pitched.min(), highest: try pitched.max() }
}

// No speaker rolls off in this stretch, so a table that ends in it has just stopped.
const midrange = Extent { lowest: 100.0, highest: 10000.0 }

pub fn Measurement.cut_ends(self) -> CutEnds {
  claim result.first is none or result.first == @span.first
  claim result.last is none or result.last == @span.last
  claim if @extent is some(extent) {
    (result.first is not none) == (100.0 <= extent.lowest <= 10000.0)
      and (result.last is not none) == (100.0 <= extent.highest <= 10000.0)
  }

  CutEnds {
    first: cut_end(@span.first, @extent?.lowest),
    last: cut_end(@span.last, @extent?.highest),
  }
}

fn cut_end(point: Point, hertz: F64?) -> Point? {
  is_cut = if hertz is some(exact) {
    midrange.lowest <= exact <= midrange.highest
  } else {
    grid.point_nearest(midrange.lowest) <= point <= grid.point_nearest(midrange.highest)
  }

  if is_cut { point } else { none }
}

// Whether the table itself rises 3 dB from `bottom` on both sides, with no more than `width` points
// in between. An end that cuts it off will do for one of the sides.
pub spec fn Measurement.has_null(self, bottom: Point, width: Int) -> Bool {
  rim = @levels[bottom] - @scatter.below[bottom] + 3000
  any first in @span.first..=bottom {
    any last in bottom..=@span.last {
      rises_before = first > @span.first and @levels[first - 1] + @scatter.above[first - 1] >= rim
      rises_after = last < @span.last and @levels[last + 1] + @scatter.above[last + 1] >= rim
      last - first + 1 <= width
        and (rises_before or @cut_ends().first == first)
        and (rises_after or @cut_ends().last == last)
        and (rises_before or rises_after)
    }
  }
}

fn scatter_of(rows: [Reading], levels: Curve) -> Scatter {
  var scatter = Scatter {}
  for row in without_repeats(rows) {
    point = Point.of(grid.position_of(row.hertz).round().to_int() else continue) else continue
    gap = grid.to_level(row.decibels) - levels[point]
    scatter.below[point] = max(scatter.below[point], -gap)
    scatter.above[point] = max(scatter.above[point], gap)
  }

  scatter
}

// Two runs that disagree at one frequency don't make a dip, so they're averaged.
fn without_repeats(rows: [Reading]) -> List<Reading> {
  var groups = Map<u64, List<Reading>>()
  for row in rows { groups.get_or_insert(row.hertz.bits(), []).push(row) }
  groups.values()
    .map(same => Reading { ..same[0], decibels: same.sum(it => it.decibels) / F64(same.size) })
}

fn knots_of(rows: [Reading]) -> List<Knot> {
  var groups = Map<Int, List<Knot>>()
  for row in rows {
    // Some programs begin their table at 0 Hz, which has no pitch.
    position = grid.position_of(row.hertz)
    point = position.round().to_int() else continue
    groups.get_or_insert(point, []).push(Knot { position, decibels: row.decibels })
  }

  groups.keys().sorted().map(point => average(groups[point]))
}

fn average(knots: [Knot]) -> Knot {
  count = F64(knots.size)
  Knot {
    position: knots.sum(it => it.position) / count,
    decibels: knots.sum(it => it.decibels) / count,
  }
}

fn interpolate(knots: [Knot], position: F64) -> F64 {
  next = knots.partition_point(knot => knot.position <= position)
  if next == 0 { return knots[0].decibels }
  below = knots[next - 1]
  above = knots.get(next) else return below.decibels
  share = (position - below.position) / (above.position - below.position)
  below.decibels + share * (above.decibels - below.decibels)
}

// `reach` is how many points on each side are averaged in.
pub table Smoothing | label: Str    | reach: Int {
  off               | "None"        | 0
  twelfth           | "1/12 octave" | 2
  sixth             | "1/6 octave"  | 4
  third             | "1/3 octave"  | 8
}

pub fn Measurement.smoothed(self, smoothing: Smoothing) -> Curve {
  claim if smoothing == :off { result == @levels }
  claim every point in smoothing.reach..point_count - smoothing.reach {
    result[point]
      == @levels[point - smoothing.reach..point + smoothing.reach + 1].sum()
        / (2 * smoothing.reach + 1)
  }

  List.filled_by(point_count, point => {
    nearby = @levels[max(0, point - smoothing.reach)..min(point_count, point + smoothing.reach + 1)]
    nearby.sum() / nearby.size
  })
}
