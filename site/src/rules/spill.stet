// A filter's skirts never quite reach zero, so any boost spills a little onto every narrow dip. All
// the suggestions share one allowance for that, or many small spills would add up to a boost.
import ./bank { Bank, active_responses }
import ./filter { Filter }
import ./grid { Curve, Level, Point, point_count }
import ./response { Response }

pub const max_spill: Level = 100

// How much of the allowance the bank's filters have left at each point.
pub fn spill_left(bank: Bank) -> Curve {
  claim every point in 0..point_count { result[point] == allowance(bank, point) }

  active = active_responses(bank.filters, bank.rate)
  List.filled_by(point_count, point => {
    max(0, max_spill - active.sum(it => spill_of(it.at(bank.rate.warp_point(point)))))
  })
}

pub spec fn allowance(bank: Bank, point: Point) -> Int {
  claim 0 <= result <= max_spill

  active = bank.filters.filter(it => it.is_on)
  spilled = active.sum(it => spill_of(Response(it, bank.rate).at(bank.rate.warp_point(point))))
  max(0, max_spill - spilled)
}

// The list doesn't say which filters were suggested, so any lift that could be a suggestion's
// counts. A bigger one is the owner's own choice, and a cut earns nothing back.
fn spill_of(lift: Level) -> Level {
  if 0 < lift <= max_spill { lift } else { 0 }
}

// What a new filter spills comes out of what's left for the next.
pub proof fn spill_is_spent(bank: Bank, filter: Filter, next: Bank) {
  require next.filters == bank.filters + [filter] and next.rate == bank.rate

  claim if bank.curve() returns before and next.curve() returns after {
    every point in 0..point_count {
      lift = after[point] - before[point]
      if lift <= allowance(bank, point) { lift + allowance(next, point) <= allowance(bank, point) }
    }
  }
}
