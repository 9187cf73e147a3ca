// The list of filters, and the curve that they make together.
import json { Json }
import ./filter { Filter }
import ./gain_step { GainStep }
import ./grid { Curve, Level, point_count }
import ./headroom { volume_cut }
import ./response { Response, SampleRate }

pub type Capacity = Int where 1 <= it <= 32, "Enter a number from 1 to 32."

// A filter that's switched off still takes up one of the equipment's places.
pub type Bank {
  pub readonly filters: List<Filter>,
  pub readonly capacity: Capacity,
  pub readonly rate: SampleRate,
  pub readonly step: GainStep = :tenth,
}
  claim @filters.size <= @capacity
  // allow(slow-guard): there are 32 at most.
  claim every filter in @filters { @step.divides(filter.gain) }

pub Bank is Json

pub fn Bank.new(capacity: Capacity, rate: SampleRate = :khz_48, step: GainStep = :tenth) -> Bank {
  Bank { filters: [], capacity, rate, step }
}

pub fn Bank.is_full(self) -> Bool { @filters.size == @capacity }

// Whether this is `earlier`, with any number of filters added to its end.
pub spec fn Bank.extends(self, earlier: Bank) -> Bool {
  @filters.size >= earlier.filters.size
    and @filters[..earlier.filters.size] == earlier.filters
    and @capacity == earlier.capacity
    and @rate == earlier.rate
    and @step == earlier.step
}

// The gain is rounded to a step. Returns false, and changes nothing, if there's no room.
pub fn Bank.add(edit self, filter: Filter) -> Bool {
  claim result == (old @filters.size < @capacity)
  claim if result {
    @filters == old @filters + [Filter { ..filter, gain: @step.round(filter.gain) }]
  } else {
    identical(self, old self)
  }

  claim @capacity == old @capacity and @rate == old @rate and @step == old @step

  if @is_full() { return false }
  @filters.push(@step.rounded(filter))
  true
}

// A copy with one more filter, if there's room for it.
pub fn Bank.plus(self, filter: Filter) -> Bank? {
  var next = self
  if next.add(filter) { next } else { none }
}

// The gain is rounded to a step.
pub fn Bank.set(edit self, index: Int, filter: Filter) {
  require 0 <= index < @filters.size

  claim @filters
    == (old @filters)[..index]
      + [Filter { ..filter, gain: @step.round(filter.gain) }]
      + (old @filters)[index + 1..]
  claim @capacity == old @capacity and @rate == old @rate and @step == old @step

  @filters[index] = @step.rounded(filter)
}

pub fn Bank.switch(edit self, index: Int, is_on: Bool) {
  require 0 <= index < @filters.size

  claim @filters[index] == Filter { ..(old @filters)[index], is_on }
  claim @filters.size == old @filters.size
  claim every other, filter in old @filters { other == index or @filters[other] == filter }
  claim @capacity == old @capacity and @rate == old @rate and @step == old @step

  @filters[index].is_on = is_on
}

pub fn Bank.delete(edit self, index: Int) {
  require 0 <= index < @filters.size

  claim @filters == (old @filters)[..index] + (old @filters)[index + 1..]
  claim @capacity == old @capacity and @rate == old @rate and @step == old @step

  _ = @filters.remove(index)
}

pub fn Bank.clear(edit self) { @filters.clear() }

// Refuses a capacity that the filters wouldn't fit in, rather than choose which of them to lose.
pub fn Bank.resize(edit self, capacity: Capacity) -> Bool {
  claim result == (@filters.size <= capacity)
  claim @capacity == (if result { capacity } else { old @capacity })
  claim @filters == old @filters

  if @filters.size > capacity { return false }
  @capacity = capacity
  true
}

pub fn Bank.set_rate(edit self, rate: SampleRate) { @rate = rate }

// Rounds every gain, whether its filter is on or off.
pub fn Bank.set_step(edit self, step: GainStep) {
  claim @step == step and @filters.size == old @filters.size
  claim every index, filter in old @filters {
    @filters[index] == Filter { ..filter, gain: step.round(filter.gain) }
  }

  claim @capacity == old @capacity and @rate == old @rate

  @filters = @filters.map(filter => step.rounded(filter))
  @step = step
}

// The combined curve.
pub fn Bank.curve(self) -> Curve { combine(@filters, @rate) }

pub fn combine(filters: [Filter], rate: SampleRate) -> Curve {
  claim every point in 0..point_count {
    result[point]
      == filters.filter(it => it.is_on).sum(it => Response(it, rate).at(rate.warp_point(point)))
  }

  active = active_responses(filters, rate)
  List.filled_by(point_count, point => total_at(active, rate.warp_point(point)))
}

pub fn active_responses(filters: [Filter], rate: SampleRate) -> List<Response> {
  filters.filter(it => it.is_on).map(it => Response(it, rate))
}

pub fn total_at(responses: [Response], warped: F64) -> Level { responses.sum(it => it.at(warped)) }

pub proof fn switching_off_is_deleting(bank: Bank, index: Int) {
  require 0 <= index < bank.filters.size

  claim switched_off(bank, index).curve() == deleted(bank, index).curve()
  claim volume_cut(switched_off(bank, index)) == volume_cut(deleted(bank, index))
}

// A claim can't edit a bank, so these two return a changed copy.
fn switched_off(take bank: Bank, index: Int) -> Bank {
  require 0 <= index < bank.filters.size

  bank.switch(index, false)
  bank
}

fn deleted(take bank: Bank, index: Int) -> Bank {
  require 0 <= index < bank.filters.size

  bank.delete(index)
  bank
}
