// A filter's skirts never quite reach zero, so any boost spills a little onto every narrow dip. All
// the suggestions share one allowance for that, or many small spills would add up to a boost.
import ./bank { Bank, active_responses }
import ./grid { Curve, Level, point_count }

pub const max_spill: Level = 100

// How much of the allowance the bank's filters have left at each point.
pub fn spill_left(bank: Bank) -> Curve {
  active = active_responses(bank.filters, bank.rate)
  List.filled_by(point_count, point => {
    max(0, max_spill - active.sum(it => spill_of(it.at(bank.rate.warp_point(point)))))
  })
}

// The list doesn't say which filters were suggested, so any lift that could be a suggestion's
// counts. A bigger one is the owner's own choice, and a cut earns nothing back.
fn spill_of(lift: Level) -> Level {
  if 0 < lift <= max_spill { lift } else { 0 }
}
