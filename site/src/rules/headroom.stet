// The overall volume cut that offsets the filters' boost.
import ./bank { Bank, active_responses, total_at }
import ./filter { Tenths, tenths_in }
import ./grid { Level, point_count }
import ./response { Response, SampleRate }

// A shelf goes on rising past the ends of the graph, so this sweep of the warped scale runs from
// 0 Hz to the very top of what the equipment can play.
const sweep: List<F64> =
  [0.0] + List.filled_by(26 * 48, step => (F64(step) / 48.0 - 16.0).exp2()) + [1e6]

const steps_across_a_crest = 64

// Returns the cut as a positive level, rounded up to a step.
pub fn volume_cut(bank: Bank) -> Level {
  claim every level in bank.curve() { level - result <= 0 }
  claim result >= 0 and result % bank.step.level() == 0
  claim highest_boost(bank) <= result < highest_boost(bank) + bank.step.level()

  highest_boost(bank).ceil_div(bank.step.level()) * bank.step.level()
}

// How much of `max_boost` can be used. Any more would round the cut up past that limit, or further
// past it.
pub fn usable_boost(bank: Bank, max_boost: Level) -> Level {
  claim result <= max_boost
  claim if max_boost % bank.step.level() == 0 { result == max_boost }

  whole_steps = max_boost.floor_div(bank.step.level()) * bank.step.level()
  min(max_boost, max(whole_steps, volume_cut(bank)))
}

// What the list has left of that, in whole tenths of a decibel.
pub fn boost_left(bank: Bank, max_boost: Level) -> Tenths {
  claim if bank.step == :tenth and max_boost % 100 == 0 {
    result.units * 100 == max_boost - volume_cut(bank)
  }

  tenths_in(usable_boost(bank, max_boost) - highest_boost(bank))
}

fn highest_boost(bank: Bank) -> Level {
  on_graph = bank.curve().max() else 0
  max(on_graph, highest_crest(active_responses(bank.filters, bank.rate)))
}

// A sharp crest can hide between two steps of the sweep, even two that are under 0 dB, so each one
// gets a closer look.
fn highest_crest(responses: [Response]) -> Level {
  claim result >= 0

  levels = sweep.map(warped => total_at(responses, warped))
  var highest = max(0, levels.max() else 0)
  for step in 1..levels.size - 1 {
    if levels[step] > levels[step - 1] and levels[step] >= levels[step + 1] {
      highest = max(highest, highest_between(responses, sweep[step - 1], sweep[step + 1]))
    }
  }

  highest
}

fn highest_between(responses: [Response], low: F64, high: F64) -> Level {
  stride = (high - low) / F64(steps_across_a_crest)
  List.filled_by(steps_across_a_crest, step => total_at(responses, low + F64(step) * stride)).max()
    else 0
}
