// The rules that a suggestion has to keep. All of them are checked here, whatever proposed the
// filter, so a change here changes what the owner can rely on.
import ./bank { Bank }
import ./dips { is_wide_dip }
import ./filter { Filter }
import ./fit { Fit }
import ./grid { Curve, Level, Point, Span, point_count, points_per_octave }
import ./headroom { volume_cut }
import ./narrow_dips { DipWidths, protected_points }
import ./sofa { Sofa }
import ./spill { allowance, max_spill, spill_left }

pub data Limits { dip_widths: DipWidths, max_boost: Level }

// `bank` is the bank with `filter` added.
pub data Suggestion { filter: Filter, bank: Bank }

// A filter that takes less than this many decibels off the error isn't worth its place.
const least_improvement = 0.02

// The most that the next filter may lift a point.
spec fn most_lift(sofa: Sofa, bank: Bank, limits: Limits, point: Point) -> Int {
  unused_boost = max(0, limits.max_boost - bank.curve()[point])
  if not protected_points(sofa, bank.curve(), limits.dip_widths)[point] { return unused_boost }
  min(unused_boost, allowance(bank, point) * 3 / 4)
}

// Whether adding `filter` to `bank`, which gives `next`, keeps every limit and is worth its place.
spec fn is_worth_adding(
  sofa: Sofa,
  bank: Bank,
  limits: Limits,
  filter: Filter,
  next: Bank,
) -> Bool {
  opaque

  (before, after) = (bank.curve(), next.curve())
  has_room = every point in 0..point_count {
    after[point] - before[point] <= most_lift(sofa, bank, limits, point)
  }

  is_wide = filter.octaves() * F64(points_per_octave) >= F64(limits.dip_widths.smoothed)
    and is_wide_dip(
      sofa.average.residual(before),
      sofa.average.span,
      filter.center(),
      limits.dip_widths.smoothed,
    )
  bank.step.divides(filter.gain)
    and has_room
    and (filter.gain <= 0.0 or is_wide)
    and sofa.average.error(after) < sofa.average.error(before)
    and sofa.average.rms(after) <= sofa.average.rms(before) - 0.02
    and volume_cut(next) <= max(limits.max_boost, volume_cut(bank))
}

// Makes a suggestion of any filter that keeps the rules.
pub fn vet(sofa: Sofa, bank: Bank, limits: Limits, filter: Filter) -> Suggestion? {
  // It refuses what would be refused anyway, and what's unfair to a seat, and nothing else.
  claim if vet_for_average(sofa, bank, limits, filter) is some(next)
      and sofa.is_fair(bank.curve(), next.bank.curve()) {
    identical(result, some(next))
  } else {
    result is none
  }

  next = try vet_for_average(sofa, bank, limits, filter)
  if sofa.is_fair(bank.curve(), next.bank.curve()) { next } else { none }
}

// This checks every rule but the one that no seat is left worse off.
pub fn vet_for_average(sofa: Sofa, bank: Bank, limits: Limits, filter: Filter) -> Suggestion? {
  spec before = bank.curve()

  // It adds one filter, and leaves the rest of the bank alone.
  claim if result is some(next) {
    next.bank.filters == bank.filters + [next.filter]
      and next.bank.capacity == bank.capacity
      and next.bank.rate == bank.rate
      and next.bank.step == bank.step
  }

  // It reduces the measured error.
  claim if result is some(next) {
    sofa.average.error(next.bank.curve()) < sofa.average.error(before)
  }

  // It doesn't lift a narrow dip, be it the average's or a seat's.
  claim if result is some(next) {
    every point in 0..point_count {
      if protected_points(sofa, before, limits.dip_widths)[point] {
        next.bank.curve()[point] - before[point] <= max_spill
      }
    }
  }

  // What it does spill there comes out of the allowance that it shares with later suggestions.
  claim if result is some(next) {
    every point in 0..point_count {
      if protected_points(sofa, before, limits.dip_widths)[point] {
        next.bank.curve()[point] + allowance(next.bank, point)
          <= before[point] + allowance(bank, point)
      }
    }
  }

  // A boost is centered in a dip that's wide enough.
  claim if result is some(next) and next.filter.gain > 0.0 {
    is_wide_dip(
      sofa.average.residual(before),
      sofa.average.span,
      next.filter.center(),
      limits.dip_widths.smoothed,
    )
  }

  // It never costs more volume than the owner allowed, or had already given up himself.
  claim if result is some(next) {
    volume_cut(next.bank) <= max(limits.max_boost, volume_cut(bank))
  }

  // It refuses no filter that's worth adding.
  claim if result is some(next) { identical(next.filter, filter) }
  claim if bank.plus(filter) returns some(next) {
    (result is not none) == is_worth_adding(sofa, bank, limits, filter, next)
  }

  // The list would round any other gain, and so add a filter that wasn't the one on offer.
  if not bank.step.divides(filter.gain) { return none }
  next = try bank.plus(filter)
  (curve, next_curve) = (bank.curve(), next.curve())
  if not room_for(sofa, bank, limits).allows(filter, grid.subtracted(next_curve, curve))
      or not is_improvement(sofa.average, curve, next_curve)
      or volume_cut(next) > max(limits.max_boost, volume_cut(bank)) {
    return none
  }

  proof spill.spill_is_spent(bank, filter, next)
  Suggestion { filter, bank: next }
}

fn is_improvement(fit: Fit, before: Curve, after: Curve) -> Bool {
  fit.error(after) < fit.error(before) and fit.rms(after) <= fit.rms(before) - least_improvement
}

// What the next filter may do. `ceiling` is the most that it may lift each point.
pub type Room { pub readonly residual: Curve, span: Span, ceiling: Curve, dip_width: Int }

pub fn room_for(sofa: Sofa, bank: Bank, limits: Limits) -> Room {
  claim every point in 0..point_count {
    result.ceiling[point] == most_lift(sofa, bank, limits, point)
  }

  claim result.residual == sofa.average.residual(bank.curve())
    and result.dip_width == limits.dip_widths.smoothed
  claim result.span == sofa.average.span

  (curve, left) = (bank.curve(), spill_left(bank))
  is_in_dip = protected_points(sofa, curve, limits.dip_widths)
  ceiling = List.filled_by(point_count, point => {
    unused_boost = max(0, limits.max_boost - curve[point])

    // A boost close by would use all that's left, and then no dip could be filled, however far off.
    if is_in_dip[point] { min(unused_boost, left[point] * 3 / 4) } else { unused_boost }
  })

  residual = sofa.average.residual(curve)
  Room { residual, span: sofa.average.span, ceiling, dip_width: limits.dip_widths.smoothed }
}

pub fn Room.allows(self, filter: Filter, lift: Curve) -> Bool {
  spec fits = every point in 0..point_count { lift[point] <= @ceiling[point] }
  spec is_wide = filter.octaves() * F64(points_per_octave) >= F64(@dip_width)
    and is_wide_dip(@residual, @span, filter.center(), @dip_width)
  claim result == (fits and (filter.gain <= 0.0 or is_wide))

  for point in 0..point_count {
    if lift[point] > @ceiling[point] { return false }
  }

  if filter.gain <= 0.0 { return true }

  // A boost that's itself narrower than a wide dip could only be filling some ripple in it.
  width = filter.octaves() * F64(points_per_octave)
  width >= F64(@dip_width) and is_wide_dip(@residual, @span, filter.center(), @dip_width)
}
