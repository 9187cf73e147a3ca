// How far a corrected response is from the target.
import ./dips { Band, CutEnds }
import ./grid { Curve, Level, Point, Span, point_count }
import ./measurement { Scatter }

// `measured` is what's drawn and scored, and `unsmoothed` is the same before any smoothing. The
// table covers `span`, and only the points in `range` count toward the error.
pub data Fit {
  name: Text = "",
  measured: Curve,
  unsmoothed: Curve,
  target: Curve,
  span: Span = Span { first: 0, last: point_count - 1 },
  ends: CutEnds = CutEnds {},
  range: Span,
  scatter: Scatter = Scatter {},
}

pub fn Fit.corrected(self, correction: Curve) -> Curve {
  claim every point in 0..point_count { result[point] == @measured[point] + correction[point] }

  grid.added(@measured, correction)
}

// How much too loud the speaker is at each point, with no filters.
pub fn Fit.excess(self) -> Curve {
  claim every point in 0..point_count { result[point] == @measured[point] - @target[point] }

  grid.subtracted(@measured, @target)
}

pub fn Fit.unsmoothed_excess(self) -> Curve {
  claim every point in 0..point_count { result[point] == @unsmoothed[point] - @target[point] }

  grid.subtracted(@unsmoothed, @target)
}

// The same, for the quietest and the loudest of the table's rows at each point.
pub fn Fit.rows(self) -> Band {
  claim result.ends == @ends
  claim every point in 0..point_count {
    excess = @unsmoothed[point] - @target[point]
    result.low[point] == excess - @scatter.below[point]
      and result.high[point] == excess + @scatter.above[point]
  }

  excess = @unsmoothed_excess()
  Band {
    low: List.filled_by(point_count, point => excess[point] - @scatter.below[point]),
    high: List.filled_by(point_count, point => excess[point] + @scatter.above[point]),
    ends: @ends,
  }
}

// The rows' own shape, since a target that has the same dip would hide it. They're measured from
// the quietest, so none is under zero, and a dip in them has to rise the full 3 dB.
pub fn Fit.own_rows(self) -> Band {
  quietest = List.filled_by(point_count, point => @unsmoothed[point] - @scatter.below[point]).min()
    else panic("a curve is never empty")
  Fit { ..self, target: List.filled(point_count, quietest) }.rows()
}

// All four of those, which are what a table's dips are judged by.
pub type Excesses {
  pub readonly smoothed: Curve,
  pub readonly table: Curve,
  pub readonly rows: Band,
  pub readonly own_rows: Band,
}
  claim every point in 0..point_count { @rows.low[point] <= @table[point] <= @rows.high[point] }

pub fn Fit.excesses(self) -> Excesses {
  claim result.smoothed == @excess() and result.table == @unsmoothed_excess()
  claim result.rows == @rows() and result.own_rows == @own_rows()

  Excesses {
    smoothed: @excess(),
    table: @unsmoothed_excess(),
    rows: @rows(),
    own_rows: @own_rows(),
  }
}

// The unsmoothed table's narrow dip at `bottom`, be it against the target or in its own shape.
pub fn Excesses.narrow_dip_at(self, bottom: Point, width: Int) -> Span? {
  claim (result is not none)
    == (@rows.is_narrow_dip(bottom, width) or @own_rows.is_narrow_dip(bottom, width))
  claim if result is some(dip) { dip.has(bottom) }

  @rows.narrow_dip_at(bottom, width) else @own_rows.narrow_dip_at(bottom, width)
}

// How much too loud it still is after a correction.
pub fn Fit.residual(self, correction: Curve) -> Curve {
  claim every point in 0..point_count {
    result[point] == @measured[point] + correction[point] - @target[point]
  }

  grid.added(@excess(), correction)
}

// The measured error, as an exact sum of squares.
pub fn Fit.error(self, correction: Curve) -> Int {
  claim result == range_list(@range.first, @range.last + 1).sum(point => {
    miss = @measured[point] + correction[point] - @target[point]
    miss * miss
  })

  @residual(correction)[@range.first..@range.last + 1].sum(level => level * level)
}

// The same error as the page shows it, which is a root mean square in decibels.
pub fn Fit.rms(self, correction: Curve) -> F64 {
  (F64(@error(correction)) / F64(@range.size())).sqrt() / F64(grid.one_decibel)
}

pub data Miss { point: Int, level: Level }

pub fn Fit.worst_miss(self, correction: Curve) -> Miss {
  claim @range.first <= result.point <= @range.last
  claim result.level == @residual(correction)[result.point]
  claim every point in @range.first..=@range.last {
    @residual(correction)[point].abs() <= result.level.abs()
  }

  residual = @residual(correction)
  worst = grid.farthest_from_zero(residual, @range)
  Miss { point: worst, level: residual[worst] }
}
