// Chooses the next filter. The search may propose anything, since each rule is checked here.
import ./bank { Bank }
import ./dips { is_wide_dip }
import ./filter { Filter, Tenths }
import ./fit { Fit }
import ./grid { Curve, Level, Point, Span, point_count, points_per_octave }
import ./headroom { usable_boost, volume_cut }
import ./narrow_dips { DipWidths, dip_curves, protected_points }
import ./response { curve_of }
import ./search { Search, least_gain }
import ./sofa { Leeway, Sofa }
import ./spill { allowance, max_spill, spill_left }

pub data Limits { dip_widths: DipWidths, max_boost: Level }

// `bank` is the bank with `filter` added.
pub data Suggestion { filter: Filter, bank: Bank }

// A filter that takes less than this many decibels off the error isn't worth its place.
const least_improvement = 0.02

// The most that the next filter may lift a point.
spec fn most_lift(sofa: Sofa, bank: Bank, limits: Limits, point: Point) -> Int {
  unused_boost = max(0, limits.max_boost - bank.curve()[point])
  if not protected_points(sofa, bank.curve(), limits.dip_widths)[point] { return unused_boost }
  min(unused_boost, allowance(bank, point) * 3 / 4)
}

// Whether adding `filter` to `bank`, which gives `next`, keeps every limit and is worth its place.
spec fn is_worth_adding(
  sofa: Sofa,
  bank: Bank,
  limits: Limits,
  filter: Filter,
  next: Bank,
) -> Bool {
  opaque

  (before, after) = (bank.curve(), next.curve())
  has_room = every point in 0..point_count {
    after[point] - before[point] <= most_lift(sofa, bank, limits, point)
  }

  is_wide = filter.octaves() * F64(points_per_octave) >= F64(limits.dip_widths.smoothed)
    and is_wide_dip(
      sofa.average.residual(before),
      sofa.average.span,
      filter.center(),
      limits.dip_widths.smoothed,
    )
  bank.step.divides(filter.gain)
    and has_room
    and (filter.gain <= 0.0 or is_wide)
    and sofa.average.error(after) < sofa.average.error(before)
    and sofa.average.rms(after) <= sofa.average.rms(before) - 0.02
    and volume_cut(next) <= max(limits.max_boost, volume_cut(bank))
}

pub fn suggest(sofa: Sofa, bank: Bank, limits: Limits) -> Suggestion? {
  claim if result is some(next) { identical(vet(sofa, bank, limits, next.filter), result) }
  claim if result is none and not bank.is_full() {
    every filter in proposals(sofa, bank, limits) { vet(sofa, bank, limits, filter) is none }
  }

  if bank.is_full() { return none }
  first_vetted(sofa, bank, limits, proposals(sofa, bank, limits))
}

pub fn first_vetted(sofa: Sofa, bank: Bank, limits: Limits, filters: [Filter]) -> Suggestion? {
  claim if result is some(next) { identical(vet(sofa, bank, limits, next.filter), result) }
  claim if result is none {
    every filter in filters { vet(sofa, bank, limits, filter) is none }
  }

  for filter in filters {
    if vet(sofa, bank, limits, filter) is some(next) { return next }
  }

  none
}

// Takes the first of the filters that's turned down only for some seats' sake, and names those.
pub fn spared_seats(sofa: Sofa, bank: Bank, limits: Limits, filters: [Filter]) -> List<Text> {
  claim if result.is_empty() {
    every filter in filters {
      if vet_for_average(sofa, bank, limits, filter) is some(next) {
        sofa.is_fair(bank.curve(), next.bank.curve())
      }
    }
  } else {
    any filter in filters {
      vet_for_average(sofa, bank, limits, filter) is some(next)
        and result == sofa.worse_off(bank.curve(), next.bank.curve())
    }
  }

  for filter in filters {
    next = vet_for_average(sofa, bank, limits, filter) else continue
    (before, after) = (bank.curve(), next.bank.curve())
    if not sofa.is_fair(before, after) { return sofa.worse_off(before, after) }
  }

  []
}

// The best filters for the average. If any is unfair to a seat, fair ones are put before them.
pub fn proposals(sofa: Sofa, bank: Bank, limits: Limits) -> List<Filter> {
  max_boost = usable_boost(bank, limits.max_boost)
  (room, curve) = (room_for(sofa, bank, Limits { ..limits, max_boost }), bank.curve())
  search = Search {
    residual: room.residual,
    range: sofa.average.range,
    rate: bank.rate,
    gain_step: bank.step,
  }

  unused_boost = curve.map(level => max(0, max_boost - level))

  // The gentlest boost may go right up to the limit. In coarse steps it would often just fit on top
  // of another boost, and shut out all the rest, so there it may only if the limit is that low.
  may_use_up = bank.step == :tenth or max_boost <= 100 * least_gain.units
  best = search.proposals((filter, lift) => room.invites(filter, lift, unused_boost, may_use_up))
  leeways = sofa.leeways(curve)
  if best.all(filter => is_within(leeways, curve_of(filter, bank.rate))) { return best }

  // A gentler gain often does, but so may another width or place, which takes a search of its own.
  gentler = best.filter_map(filter => strongest_within(leeways, filter, bank))
  others = search.thorough_proposals((filter, lift) => {
    room.invites(filter, lift, unused_boost, may_use_up) and is_within(leeways, lift)
  })

  search.ranked(gentler + others) + best
}

fn is_within(leeways: [Leeway], lift: Curve) -> Bool { leeways.all(it => it.allows(lift)) }

// The filter with as much of its gain as is fair to every seat, unless that's too little to hear.
fn strongest_within(leeways: [Leeway], filter: Filter, bank: Bank) -> Filter? {
  for tenths in reverse least_gain.units..=filter.gain.abs().units by bank.step.tenths {
    gentler = Filter {
      ..filter,
      gain: Tenths.units(if filter.gain < 0.0 { -tenths } else { tenths }),
    }

    if is_within(leeways, curve_of(gentler, bank.rate)) { return gentler }
  }

  none
}

fn Room.invites(
  self,
  filter: Filter,
  lift: Curve,
  unused_boost: [Level],
  may_use_up: Bool,
) -> Bool {
  is_exempt = filter.gain < 0.0 or (may_use_up and filter.gain <= least_gain)
  (is_exempt or leaves_some_boost(lift, unused_boost)) and @allows(filter, lift)
}

// A boost that went right up to the limit would leave no room for the skirt of any other. So it
// leaves 0.1 dB, or a quarter of what's unused if that's less.
fn leaves_some_boost(lift: Curve, unused_boost: [Level]) -> Bool {
  for point, unused in unused_boost {
    if lift[point] > unused - min(grid.one_decibel / 10, unused / 4) { return false }
  }

  true
}

// Makes a suggestion of any filter that keeps the rules.
pub fn vet(sofa: Sofa, bank: Bank, limits: Limits, filter: Filter) -> Suggestion? {
  // It refuses what would be refused anyway, and what's unfair to a seat, and nothing else.
  claim if vet_for_average(sofa, bank, limits, filter) is some(next)
      and sofa.is_fair(bank.curve(), next.bank.curve()) {
    identical(result, some(next))
  } else {
    result is none
  }

  next = try vet_for_average(sofa, bank, limits, filter)
  if sofa.is_fair(bank.curve(), next.bank.curve()) { next } else { none }
}

// This checks every rule but the one that no seat is left worse off.
pub fn vet_for_average(sofa: Sofa, bank: Bank, limits: Limits, filter: Filter) -> Suggestion? {
  spec before = bank.curve()

  // It adds one filter, and leaves the rest of the bank alone.
  claim if result is some(next) {
    next.bank.filters == bank.filters + [next.filter]
      and next.bank.capacity == bank.capacity
      and next.bank.rate == bank.rate
      and next.bank.step == bank.step
  }

  // It reduces the measured error.
  claim if result is some(next) {
    sofa.average.error(next.bank.curve()) < sofa.average.error(before)
  }

  // It doesn't lift a narrow dip, be it the average's or a seat's.
  claim if result is some(next) {
    every point in 0..point_count {
      if protected_points(sofa, before, limits.dip_widths)[point] {
        next.bank.curve()[point] - before[point] <= max_spill
      }
    }
  }

  // What it does spill there comes out of the allowance that it shares with later suggestions.
  claim if result is some(next) {
    every point in 0..point_count {
      if protected_points(sofa, before, limits.dip_widths)[point] {
        next.bank.curve()[point] + allowance(next.bank, point)
          <= before[point] + allowance(bank, point)
      }
    }
  }

  // A boost is centered in a dip that's wide enough.
  claim if result is some(next) and next.filter.gain > 0.0 {
    is_wide_dip(
      sofa.average.residual(before),
      sofa.average.span,
      next.filter.center(),
      limits.dip_widths.smoothed,
    )
  }

  // It never costs more volume than the owner allowed, or had already given up himself.
  claim if result is some(next) {
    volume_cut(next.bank) <= max(limits.max_boost, volume_cut(bank))
  }

  // It refuses no filter that's worth adding.
  claim if result is some(next) { identical(next.filter, filter) }
  claim if bank.plus(filter) returns some(next) {
    (result is not none) == is_worth_adding(sofa, bank, limits, filter, next)
  }

  // The list would round any other gain, and so add a filter that wasn't the one on offer.
  if not bank.step.divides(filter.gain) { return none }
  next = try bank.plus(filter)
  (curve, next_curve) = (bank.curve(), next.curve())
  if not room_for(sofa, bank, limits).allows(filter, grid.subtracted(next_curve, curve))
      or not is_improvement(sofa.average, curve, next_curve)
      or volume_cut(next) > max(limits.max_boost, volume_cut(bank)) {
    return none
  }

  proof spill.spill_is_spent(bank, filter, next)
  Suggestion { filter, bank: next }
}

// Takes one suggestion after another, until there's none.
pub fn with_all_suggestions(sofa: Sofa, start: Bank, limits: Limits) -> Bank {
  claim result.extends(start)
  claim every table in dip_curves(sofa) {
    every point in 0..point_count {
      if table.has_narrow_dip(point, limits.dip_widths) {
        result.curve()[point] - start.curve()[point] <= max_spill
      }
    }
  }

  claim result == start or sofa.average.error(result.curve()) < sofa.average.error(start.curve())
  claim every seat in sofa.seats {
    seat.error(result.curve()) <= max(seat.error(grid.flat), seat.error(start.curve()))
  }

  claim volume_cut(result) <= max(limits.max_boost, volume_cut(start))
  claim suggest(sofa, result, limits) is none
  claim terminates

  var bank = start
  while suggest(sofa, bank, limits) is some(next) {
    // A dip rises only as far as its allowance falls, and that can't fall below zero.
    invariant every table in dip_curves(sofa) {
      every point in 0..point_count {
        if table.has_narrow_dip(point, limits.dip_widths) {
          bank.curve()[point] + allowance(bank, point)
            <= start.curve()[point] + allowance(start, point)
        }
      }
    }

    decreases bank.capacity - bank.filters.size

    bank = next.bank
  }

  bank
}

fn is_improvement(fit: Fit, before: Curve, after: Curve) -> Bool {
  fit.error(after) < fit.error(before) and fit.rms(after) <= fit.rms(before) - least_improvement
}

// What the next filter may do. `ceiling` is the most that it may lift each point.
data Room { residual: Curve, span: Span, ceiling: Curve, dip_width: Int }

fn room_for(sofa: Sofa, bank: Bank, limits: Limits) -> Room {
  claim every point in 0..point_count {
    result.ceiling[point] == most_lift(sofa, bank, limits, point)
  }

  claim result.residual == sofa.average.residual(bank.curve())
    and result.dip_width == limits.dip_widths.smoothed
  claim result.span == sofa.average.span

  (curve, left) = (bank.curve(), spill_left(bank))
  is_in_dip = protected_points(sofa, curve, limits.dip_widths)
  ceiling = List.filled_by(point_count, point => {
    unused_boost = max(0, limits.max_boost - curve[point])

    // A boost close by would use all that's left, and then no dip could be filled, however far off.
    if is_in_dip[point] { min(unused_boost, left[point] * 3 / 4) } else { unused_boost }
  })

  residual = sofa.average.residual(curve)
  Room { residual, span: sofa.average.span, ceiling, dip_width: limits.dip_widths.smoothed }
}

fn Room.allows(self, filter: Filter, lift: Curve) -> Bool {
  spec fits = every point in 0..point_count { lift[point] <= @ceiling[point] }
  spec is_wide = filter.octaves() * F64(points_per_octave) >= F64(@dip_width)
    and is_wide_dip(@residual, @span, filter.center(), @dip_width)
  claim result == (fits and (filter.gain <= 0.0 or is_wide))

  for point in 0..point_count {
    if lift[point] > @ceiling[point] { return false }
  }

  if filter.gain <= 0.0 { return true }

  // A boost that's itself narrower than a wide dip could only be filling some ripple in it.
  width = filter.octaves() * F64(points_per_octave)
  width >= F64(@dip_width) and is_wide_dip(@residual, @span, filter.center(), @dip_width)
}
