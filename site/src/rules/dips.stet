// Tells a narrow dip from a wide one, in a single curve. A narrow dip is usually a reflection that
// cancels the direct sound, so a boost strains the speaker and fills nothing. narrow_dips.stet says
// which curves are searched.
//
// A `width` is in grid points. An `excess` is how far a response is above some baseline, such as
// its target or its own quietest row. Only a dip that goes under that baseline has a depth.
import ./grid { Curve, Level, Point, Span, one_decibel, point_count }

// Anything shallower than this is ripple, which every measurement is covered in.
const least_depth = 2 * one_decibel

// A dip is measured across where it has risen 3 dB from its bottom, or halfway back to the baseline
// if that comes first. So a notch in a broad valley, or in a hump, is a dip of its own.
spec fn rim_of(bottom: Int) -> Int {
  bottom + (if -6000 < bottom <= -2000 { -bottom / 2 } else { 3000 })
}

fn rim_above(bottom: Level) -> Level {
  claim result == rim_of(bottom)

  rise = 3 * one_decibel
  bottom + (if bottom <= -least_depth { min(rise, -bottom / 2) } else { rise })
}

// The curve reaches `rim` on both sides of `bottom`, with no more than `width` points in between.
pub spec fn is_hemmed_in(excess: Curve, bottom: Int, rim: Int, width: Int) -> Bool {
  any left in 0..bottom {
    any right in bottom + 1..point_count {
      right - left - 1 <= width and excess[left] >= rim and excess[right] >= rim
    }
  }
}

// A table's first and last points, each only if it cuts off a dip there. Any other end is taken for
// a roll-off.
pub data CutEnds { first: Point? = none, last: Point? = none }

fn CutEnds.start(self) -> Point { @first else 0 }

fn CutEnds.stop(self) -> Point { @last else point_count - 1 }

fn CutEnds.has(self, point: Int) -> Bool { @start() <= point <= @stop() }

// As `is_hemmed_in`, but a cut end will do for a side. A table that's so short that it has neither
// side is a dip only if the rim is under the baseline, or else a flat one would count.
spec fn is_hemmed_by_ends(excess: Curve, ends: CutEnds, bottom: Int, rim: Int, width: Int) -> Bool {
  any first in ends.start()..=bottom {
    any last in bottom..=ends.stop() {
      rises_before = first > ends.start() and excess[first - 1] >= rim
      rises_after = last < ends.stop() and excess[last + 1] >= rim
      last - first + 1 <= width
        and (rises_before or ends.first == first)
        and (rises_after or ends.last == last)
        and (rises_before or rises_after or rim < 0)
    }
  }
}

spec fn is_hollow(excess: Curve, ends: CutEnds, bottom: Int, rim: Int, width: Int) -> Bool {
  is_hemmed_in(excess, bottom, rim, width) or is_hemmed_by_ends(excess, ends, bottom, rim, width)
}

pub spec fn is_narrow_dip(excess: Curve, ends: CutEnds, bottom: Point, width: Int) -> Bool {
  is_hollow(excess, ends, bottom, rim_of(excess[bottom]), width)
}

// An excess that has several levels at each point, from `low` to `high`.
pub data Band { low: Curve, high: Curve, ends: CutEnds }

pub fn Band.of(excess: Curve, ends: CutEnds) -> Band { Band { low: excess, high: excess, ends } }

pub spec fn Band.is_narrow_dip(self, bottom: Point, width: Int) -> Bool {
  is_hollow(@high, @ends, bottom, rim_of(@low[bottom]), width)
}

// A band has every narrow dip of a curve that's inside it, so only the band needs searching.
pub proof fn band_keeps_dips(band: Band, excess: Curve, width: Int) {
  require every point in 0..point_count { band.low[point] <= excess[point] <= band.high[point] }

  claim every point in 0..point_count {
    if is_narrow_dip(excess, band.ends, point, width) { band.is_narrow_dip(point, width) }
  }
}

// Returns the points round `bottom` that are under `rim`, as far as any cut end, if there are no
// more than `width` of them.
fn hollow(excess: Curve, ends: CutEnds, bottom: Point, rim: Level, width: Int) -> Span? {
  claim (result is not none) == is_hollow(excess, ends, bottom, rim, width)
  claim if result is some(span) { span.has(bottom) }

  // A stretch that goes further than this is too wide already, and every seat's points are tried.
  whole = stretch_under(excess, bottom, rim, reach: width)
  is_hemmed = whole.first > 0 and whole.last < point_count - 1 and whole.size() <= width
  if not ends.has(bottom) {
    return if is_hemmed { whole } else { none }
  }

  prove every side in 0..bottom {
    if excess[side] >= rim { side < whole.first }
  }

  part = Span { first: max(whole.first, ends.start()), last: min(whole.last, ends.stop()) }
  (rises_before, rises_after) = (part.first > ends.start(), part.last < ends.stop())
  has_sides = (rises_before or ends.first is not none)
    and (rises_after or ends.last is not none)
    and (rises_before or rises_after or rim < 0)
  if is_hemmed or (has_sides and part.size() <= width) { part } else { none }
}

fn stretch_under(excess: Curve, point: Point, rim: Level, reach: Int = point_count) -> Span {
  var first: Int = point, last: Int = point
  while first > 0 and point - first < reach and excess[first - 1] < rim { first -= 1 }
  while last < point_count - 1 and last - point < reach and excess[last + 1] < rim { last += 1 }
  Span { first, last }
}

pub fn Band.narrow_dip_at(self, bottom: Point, width: Int) -> Span? {
  claim (result is not none) == @is_narrow_dip(bottom, width)
  claim if result is some(dip) { dip.has(bottom) }

  hollow(@high, @ends, bottom, rim_above(@low[bottom]), width)
}

// A steep dip is narrow from its slopes too, but its bottom is where nothing under its rim is
// lower.
pub spec fn Band.is_bottom(self, point: Point, width: Int) -> Bool {
  opaque

  claim if result { @is_narrow_dip(point, width) }

  is_lowest = every other in 0..point_count {
    is_under_rim = every between in min(point, other)..=max(point, other) {
      between == point or @high[between] < rim_of(@low[point])
    }

    is_past_cut = @ends.has(point) and not @ends.has(other)
    if is_under_rim and not is_past_cut { @low[other] >= @low[point] }
  }

  @is_narrow_dip(point, width) and is_lowest
}

pub fn Band.has_bottom_at(self, point: Point, width: Int) -> Bool {
  claim result == @is_bottom(point, width)

  dip = @narrow_dip_at(point, width) else return false
  @low[dip.first..dip.last + 1].all(level => level >= @low[point])
}

// Whether `point` is in a shallow dip that's narrow at half of its depth, or on the way down to
// one.
pub spec fn is_on_ripple(excess: Curve, point: Point, width: Int) -> Bool {
  any bottom in 0..point_count {
    is_downhill = every between in min(point, bottom)..=max(point, bottom) {
      excess[between] <= excess[point]
    }

    -2000 < excess[bottom] < 0
      and is_downhill
      and is_hemmed_in(excess, bottom, excess[bottom] / 2, width)
  }
}

// As `is_hemmed_in`, but on either side the `measured` points may run out first.
spec fn is_cut_short(excess: Curve, measured: Span, point: Point, rim: Int, width: Int) -> Bool {
  any first in measured.first..=point {
    any last in point..=measured.last {
      last - first + 1 <= width
        and (first == measured.first or excess[first - 1] >= rim)
        and (last == measured.last or excess[last + 1] >= rim)
    }
  }
}

// Whether a boost may be centered here. This goes for a dip of any depth, so it rules out ripple.
// Only the `measured` points count toward its width, since the rest are made up.
pub fn is_wide_dip(excess: Curve, measured: Span, point: Point, width: Int) -> Bool {
  spec halfway = half_depth(excess, point)
  spec is_in_dip = measured.has(point) and excess[point] < halfway
  claim result == (is_in_dip and not is_cut_short(excess, measured, point, halfway, width))
  claim if result {
    excess[point] < 0 and not is_hemmed_in(excess, point, excess[point] / 2, width)
  }

  claim if result { not is_on_ripple(excess, point, width) }

  rim = half_depth(excess, point)
  if not measured.has(point) or excess[point] >= rim { return false }
  dip = stretch_under(excess, point, rim)
  (first, last) = (max(dip.first, measured.first), min(dip.last, measured.last))
  prove first == measured.first or excess[first - 1] >= rim
  prove last == measured.last or excess[last + 1] >= rim
  last - first + 1 > width
}

// Any dip is wide from far enough up its slope, so a shallow point is judged by the bottom that it
// leads to. That stops at ripple's depth, since a narrow dip that's deeper can't be lifted anyway.
fn half_depth(excess: Curve, point: Point) -> Level {
  claim min(excess[point], -2000) / 2 <= result <= excess[point] / 2

  dip = stretch_under(excess, point, excess[point] / 2)
  bottom = excess[dip.first..dip.last + 1].min() else panic("a span is never empty")
  min(excess[point], max(bottom, -least_depth)) / 2
}

pub spec fn covers(spans: [Span], point: Int) -> Bool {
  any span in spans { span.has(point) }
}

// The dips from low to high, with any that touch joined into one.
pub fn join(dips: [Span]) -> List<Span> {
  claim every point in 0..point_count { covers(result, point) == covers(dips, point) }
  claim every i in 1..result.size { result[i - 1].last + 1 < result[i].first }

  var joined = List<Span>()
  sorted = dips.sorted_by(it => it.first)
  for done, dip in sorted {
    invariant every point in 0..point_count {
      covers(joined, point) == covers(sorted[..done], point)
    }

    invariant every span in joined { done > 0 and span.first <= sorted[done - 1].first }

    if joined.last() is some(previous) and dip.first <= previous.last + 1 {
      joined[joined.size - 1] = Span { first: previous.first, last: max(previous.last, dip.last) }
    } else {
      joined.push(dip)
    }
  }

  joined
}
