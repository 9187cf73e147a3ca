// Steers the search toward filters that will pass the rules, and leave room for later ones. All of
// this is safe to tune, since vetting.stet checks whatever is proposed.
import ./bank { Bank }
import ./filter { Filter, Tenths, level_of }
import ./grid { Curve }
import ./headroom { usable_boost }
import ./response { curve_of }
import ./search { Search, least_gain }
import ./sofa { Leeway, Sofa }
import ./vetting { Limits, Room, room_for }

// The best filters for the average. If any is unfair to a seat, fair ones are put before them.
pub fn proposals(sofa: Sofa, bank: Bank, limits: Limits) -> List<Filter> {
  budget = Budget(sofa, bank, limits)
  search = Search {
    residual: budget.room.residual,
    range: sofa.average.range,
    rate: bank.rate,
    gain_step: bank.step,
  }

  best = search.proposals((filter, lift) => budget.invites(filter, lift))
  leeways = sofa.leeways(bank.curve())
  if best.all(filter => is_within(leeways, curve_of(filter, bank.rate))) { return best }

  // A gentler gain often does, but so may another width or place, which takes a search of its own.
  gentler = best.filter_map(filter => strongest_within(leeways, filter, bank))
  others = search.thorough_proposals(
    (filter, lift) => budget.invites(filter, lift) and is_within(leeways, lift)
  )
  search.ranked(gentler + others) + best
}

fn is_within(leeways: [Leeway], lift: Curve) -> Bool { leeways.all(it => it.allows(lift)) }

// The filter with as much of its gain as is fair to every seat, unless that's too little to hear.
fn strongest_within(leeways: [Leeway], filter: Filter, bank: Bank) -> Filter? {
  for tenths in reverse least_gain.units..=filter.gain.abs().units by bank.step.tenths {
    gentler = Filter {
      ..filter,
      gain: Tenths.units(if filter.gain < 0.0 { -tenths } else { tenths }),
    }

    if is_within(leeways, curve_of(gentler, bank.rate)) { return gentler }
  }

  none
}

// What the search lets the next filter do, which is a little less than the rules' `room`.
type Budget { room: Room, unused_boost: Curve, gentlest_may_use_it_up: Bool }

fn Budget.new(sofa: Sofa, bank: Bank, limits: Limits) -> Budget {
  max_boost = usable_boost(bank, limits.max_boost)
  Budget {
    room: room_for(sofa, bank, Limits { ..limits, max_boost }),
    unused_boost: bank.curve().map(level => max(0, max_boost - level)),

    // In coarse steps the gentlest boost would often just fit on top of another, and shut out all
    // the rest, so there it may go right up to the limit only if the limit is that low.
    gentlest_may_use_it_up: bank.step == :tenth or max_boost <= level_of(least_gain),
  }
}

fn Budget.invites(self, filter: Filter, lift: Curve) -> Bool {
  is_exempt = filter.gain < 0.0 or (@gentlest_may_use_it_up and filter.gain <= least_gain)
  (is_exempt or @leaves_some_boost(lift)) and @room.allows(filter, lift)
}

// A boost that went right up to the limit would leave no room for the skirt of any other. So it
// leaves 0.1 dB, or a quarter of what's unused if that's less.
fn Budget.leaves_some_boost(self, lift: Curve) -> Bool {
  for point, unused in @unused_boost {
    if lift[point] > unused - min(grid.one_tenth, unused / 4) { return false }
  }

  true
}
