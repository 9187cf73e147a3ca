// How far a corrected response is from the target.
import ./dips { CutEnds }
import ./grid { Curve, Level, Span, point_count }
import ./measurement { Scatter }

// `measured` is what's drawn and scored, and `unsmoothed` is the same before any smoothing. The
// table covers `span`, and only the points in `range` count toward the error.
pub data Fit {
  name: Text = "",
  measured: Curve,
  unsmoothed: Curve,
  target: Curve,
  span: Span = Span { first: 0, last: point_count - 1 },
  ends: CutEnds = CutEnds {},
  range: Span,
  scatter: Scatter = Scatter {},
}

pub fn Fit.corrected(self, correction: Curve) -> Curve {
  claim every point in 0..point_count { result[point] == @measured[point] + correction[point] }

  grid.added(@measured, correction)
}

// How much too loud the speaker is at each point, with no filters.
pub fn Fit.excess(self) -> Curve {
  claim every point in 0..point_count { result[point] == @measured[point] - @target[point] }

  grid.subtracted(@measured, @target)
}

pub fn Fit.unsmoothed_excess(self) -> Curve {
  claim every point in 0..point_count { result[point] == @unsmoothed[point] - @target[point] }

  grid.subtracted(@unsmoothed, @target)
}

// How much too loud it still is after a correction.
pub fn Fit.residual(self, correction: Curve) -> Curve {
  claim every point in 0..point_count {
    result[point] == @measured[point] + correction[point] - @target[point]
  }

  grid.added(@excess(), correction)
}

// The measured error, as an exact sum of squares.
pub fn Fit.error(self, correction: Curve) -> Int {
  claim result == range_list(@range.first, @range.last + 1).sum(point => {
    miss = @measured[point] + correction[point] - @target[point]
    miss * miss
  })

  @residual(correction)[@range.first..@range.last + 1].sum(level => level * level)
}

// The same error as the page shows it, which is a root mean square in decibels.
pub fn Fit.rms(self, correction: Curve) -> F64 {
  (F64(@error(correction)) / F64(@range.size())).sqrt() / F64(grid.one_decibel)
}

pub data Miss { point: Int, level: Level }

pub fn Fit.worst_miss(self, correction: Curve) -> Miss {
  claim @range.first <= result.point <= @range.last
  claim result.level == @residual(correction)[result.point]
  claim every point in @range.first..=@range.last {
    @residual(correction)[point].abs() <= result.level.abs()
  }

  residual = @residual(correction)
  worst = grid.farthest_from_zero(residual, @range)
  Miss { point: worst, level: residual[worst] }
}
