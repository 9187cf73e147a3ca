// Says which curves a narrow dip may be in, and at which width. `DipCurves.surveys` is the one list
// of them, from which the hatching, the boost warning and the check on suggestions all follow.
import ./dips { Band, CutEnds, covers, is_narrow_dip }
import ./fit { Fit }
import ./grid { Curve, Marks, Point, Span, point_count }
import ./sofa { Sofa }

// The most grid points that a narrow dip has, in a table as it was pasted and once it's smoothed.
pub data DipWidths { unsmoothed: Int, smoothed: Int }

// One table, in each form that its dips are judged by. A curve has one level at each point, and a
// band has those of the quietest and the loudest row there.
pub type DipCurves {
  smoothed_against_target: Curve,
  unsmoothed_against_target: Curve,
  rows_against_target: Band,
  rows_with_no_target: Band,
  ends: CutEnds,
}
  claim @rows_against_target.ends == @ends
  claim every point, level in @unsmoothed_against_target {
    @rows_against_target.low[point] <= level <= @rows_against_target.high[point]
  }

fn DipCurves.of(fit: Fit) -> DipCurves {
  claim result.smoothed_against_target == fit.excess()
  claim result.unsmoothed_against_target == fit.unsmoothed_excess()
  claim result.rows_against_target == rows_above(fit, fit.target)
  claim result.rows_with_no_target == rows_with_no_target(fit)

  DipCurves {
    smoothed_against_target: fit.excess(),
    unsmoothed_against_target: fit.unsmoothed_excess(),
    rows_against_target: rows_above(fit, fit.target),
    rows_with_no_target: rows_with_no_target(fit),
    ends: fit.ends,
  }
}

// The table's rows, less some baseline.
fn rows_above(fit: Fit, baseline: Curve) -> Band {
  claim result.ends == fit.ends
  claim every point in 0..point_count {
    excess = fit.unsmoothed[point] - baseline[point]
    result.low[point] == excess - fit.scatter.below[point]
      and result.high[point] == excess + fit.scatter.above[point]
  }

  Band {
    low: List.filled_by(
      point_count,
      point => fit.unsmoothed[point] - baseline[point] - fit.scatter.below[point],
    ),
    high: List.filled_by(
      point_count,
      point => fit.unsmoothed[point] - baseline[point] + fit.scatter.above[point],
    ),
    ends: fit.ends,
  }
}

// The rows' own shape, since a target that has the same dip would hide it. They're measured from
// the quietest, so none is under zero, and a dip in them has to rise the full 3 dB.
fn rows_with_no_target(fit: Fit) -> Band {
  lows = List.filled_by(point_count, point => fit.unsmoothed[point] - fit.scatter.below[point])
  quietest = lows.min() else panic("a curve is never empty")
  rows_above(fit, List.filled(point_count, quietest))
}

// The average's curves and then each seat's. Averaging hides a null, but someone still sits in it.
pub fn dip_curves(sofa: Sofa) -> List<DipCurves> {
  claim result.size == 1 + sofa.seats.size and result[0] == DipCurves.of(sofa.average)
  claim every index, seat in sofa.seats { result[1 + index] == DipCurves.of(seat) }

  [DipCurves.of(sofa.average)] + sofa.seats.map(seat => DipCurves.of(seat))
}

// A band to search, and the most points that a narrow dip has there. `fallback` is searched too,
// but where both have a dip, `band` says how far it reaches.
data Survey { band: Band, fallback: Band? = none, width: Int }

// Smoothing can blend a narrow dip into a wide valley, so the table's own rows always count.
fn DipCurves.surveys(self, widths: DipWidths) -> List<Survey> {
  claim every point in 0..point_count {
    (any survey in result { survey.is_narrow_dip(point) }) == @has_narrow_dip(point, widths)
  }

  claim every point in 0..point_count {
    (any survey in result { survey.is_bottom(point) }) == @has_dip_bottom(point, widths)
  }

  // The rows have every narrow dip that the unsmoothed curve does, so that needs no search.
  proof dips.band_keeps_dips(@rows_against_target, @unsmoothed_against_target, widths.unsmoothed)
  rows = Survey {
    band: @rows_against_target,
    fallback: @rows_with_no_target,
    width: widths.unsmoothed,
  }

  if not @is_smoothed(widths) { return [rows] }
  [rows, Survey { band: Band.of(@smoothed_against_target, @ends), width: widths.smoothed }]
}

fn DipCurves.is_smoothed(self, widths: DipWidths) -> Bool {
  @smoothed_against_target != @unsmoothed_against_target or widths.smoothed != widths.unsmoothed
}

// The stretches that are hatched on the graph, from low to high.
pub fn stretches(tables: [DipCurves], widths: DipWidths) -> List<Span> {
  claim every table in tables {
    every point in 0..point_count {
      if table.has_narrow_dip(point, widths) { covers(result, point) }
    }
  }

  dips.join(tables.flat_map(table => table.stretches(widths)))
}

fn DipCurves.stretches(self, widths: DipWidths) -> List<Span> {
  claim every point in 0..point_count {
    if @has_narrow_dip(point, widths) { covers(result, point) }
  }

  @surveys(widths).flat_map(it => it.stretches())
}

// The points at which the owner is warned of a boost.
pub fn bottoms(tables: [DipCurves], widths: DipWidths) -> Marks {
  claim every point in 0..point_count {
    result[point] == (any table in tables { table.has_dip_bottom(point, widths) })
  }

  surveys = tables.flat_map(table => table.surveys(widths))
  List.filled_by(point_count, point => surveys.any(it => it.has_bottom_at(point)))
}

// The points that a suggestion has to spare, where `correction` is the list's curve so far.
pub fn protected_points(sofa: Sofa, correction: Curve, widths: DipWidths) -> Marks {
  claim every point in 0..point_count {
    result[point]
      == (any table in dip_curves(sofa) { table.is_protected(correction, point, widths) })
  }

  grid.marked_in_any(dip_curves(sofa).map(table => table.protected_points(correction, widths)))
}

fn DipCurves.protected_points(self, correction: Curve, widths: DipWidths) -> Marks {
  claim every point in 0..point_count { result[point] == @is_protected(correction, point, widths) }

  surveys = @surveys(widths)
  corrected = Band.of(grid.added(@smoothed_against_target, correction), @ends)
  List.filled_by(point_count, point => {
    surveys.any(it => it.dip_at(point) is not none)
      or corrected.narrow_dip_at(point, widths.smoothed) is not none
  })
}

fn Survey.dip_at(self, point: Point) -> Span? {
  claim (result is not none) == @is_narrow_dip(point)
  claim if result is some(dip) { dip.has(point) }

  @band.narrow_dip_at(point, @width) else @fallback?.narrow_dip_at(point, @width)
}

fn Survey.stretches(self) -> List<Span> {
  claim every point in 0..point_count {
    if @is_narrow_dip(point) { covers(result, point) }
  }

  dips.join(List.filled_by(point_count, point => @dip_at(point)).filter_map(it => it))
}

fn Survey.has_bottom_at(self, point: Point) -> Bool {
  claim result == @is_bottom(point)

  @band.has_bottom_at(point, @width)
    or (@fallback is some(other) and other.has_bottom_at(point, @width))
}

spec fn Survey.is_narrow_dip(self, point: Point) -> Bool {
  @band.is_narrow_dip(point, @width)
    or (@fallback is some(other) and other.is_narrow_dip(point, @width))
}

spec fn Survey.is_bottom(self, point: Point) -> Bool {
  @band.is_bottom(point, @width) or (@fallback is some(other) and other.is_bottom(point, @width))
}

// The claims go by the three rules below. They name the curves for themselves, so that a slip in
// `surveys` fails a proof.

pub spec fn DipCurves.has_narrow_dip(self, point: Point, widths: DipWidths) -> Bool {
  is_narrow_dip(@unsmoothed_against_target, @ends, point, widths.unsmoothed)
    or @rows_against_target.is_narrow_dip(point, widths.unsmoothed)
    or @rows_with_no_target.is_narrow_dip(point, widths.unsmoothed)
    or is_narrow_dip(@smoothed_against_target, @ends, point, widths.smoothed)
}

pub spec fn DipCurves.has_dip_bottom(self, point: Point, widths: DipWidths) -> Bool {
  smoothed = Band.of(@smoothed_against_target, @ends)
  is_unsmoothed =
    smoothed.low == @unsmoothed_against_target and widths.smoothed == widths.unsmoothed
  @rows_against_target.is_bottom(point, widths.unsmoothed)
    or @rows_with_no_target.is_bottom(point, widths.unsmoothed)
    or (not is_unsmoothed and smoothed.is_bottom(point, widths.smoothed))
}

// A suggestion spares a narrow dip whether it was measured, or is left by the filters so far.
spec fn DipCurves.is_protected(self, correction: Curve, point: Point, widths: DipWidths) -> Bool {
  @has_narrow_dip(point, widths)
    or is_narrow_dip(
      grid.added(@smoothed_against_target, correction),
      @ends,
      point,
      widths.smoothed,
    )
}
