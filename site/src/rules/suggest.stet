// Chooses the next filter, which is the first that tactics.stet proposes and vetting.stet passes.
import ./bank { Bank }
import ./filter { Filter }
import ./grid { point_count }
import ./headroom { volume_cut }
import ./narrow_dips { dip_curves }
import ./sofa { Sofa }
import ./spill { allowance, max_spill }
import ./tactics { proposals }
import ./vetting { Limits, Suggestion, vet, vet_for_average }

// `refused` has all that was proposed.
pub type Choice = add(Suggestion) | no_room | refused(List<Filter>)

pub fn suggest(sofa: Sofa, bank: Bank, limits: Limits) -> Choice {
  claim if result is :add(next) { identical(vet(sofa, bank, limits, next.filter), some(next)) }
  claim (result is :no_room) == bank.is_full()
  claim if result is :refused(filters) {
    identical(filters, proposals(sofa, bank, limits))
      and every filter in filters { vet(sofa, bank, limits, filter) is none }
  }

  if bank.is_full() { return :no_room }
  filters = proposals(sofa, bank, limits)
  for filter in filters {
    if vet(sofa, bank, limits, filter) is some(next) { return :add(next) }
  }

  :refused(filters)
}

// Takes the first of the filters that's turned down only for some seats' sake, and names those.
pub fn spared_seats(sofa: Sofa, bank: Bank, limits: Limits, filters: [Filter]) -> List<Text> {
  claim if result.is_empty() {
    every filter in filters {
      if vet_for_average(sofa, bank, limits, filter) is some(next) {
        sofa.is_fair(bank.curve(), next.bank.curve())
      }
    }
  } else {
    any filter in filters {
      vet_for_average(sofa, bank, limits, filter) is some(next)
        and result == sofa.worse_off(bank.curve(), next.bank.curve())
    }
  }

  for filter in filters {
    next = vet_for_average(sofa, bank, limits, filter) else continue
    (before, after) = (bank.curve(), next.bank.curve())
    if not sofa.is_fair(before, after) { return sofa.worse_off(before, after) }
  }

  []
}

// Takes one suggestion after another, until there's none.
pub fn with_all_suggestions(sofa: Sofa, start: Bank, limits: Limits) -> Bank {
  claim result.extends(start)
  claim every table in dip_curves(sofa) {
    every point in 0..point_count {
      if table.has_narrow_dip(point, limits.dip_widths) {
        result.curve()[point] - start.curve()[point] <= max_spill
      }
    }
  }

  claim result == start or sofa.average.error(result.curve()) < sofa.average.error(start.curve())
  claim every seat in sofa.seats {
    seat.error(result.curve()) <= max(seat.error(grid.flat), seat.error(start.curve()))
  }

  claim volume_cut(result) <= max(limits.max_boost, volume_cut(start))
  claim suggest(sofa, result, limits) is not :add(_)
  claim terminates

  var bank = start
  while suggest(sofa, bank, limits) is :add(next) {
    // A dip rises only as far as its allowance falls, and that can't fall below zero.
    invariant every table in dip_curves(sofa) {
      every point in 0..point_count {
        if table.has_narrow_dip(point, limits.dip_widths) {
          bank.curve()[point] + allowance(bank, point)
            <= start.curve()[point] + allowance(start, point)
        }
      }
    }

    decreases bank.capacity - bank.filters.size

    bank = next.bank
  }

  bank
}
