// Looks for filters that would flatten a residual. It only proposes them, and vetting.stet decides.
import ./filter { Filter, Gain, Shape, nearest_hertz, nearest_q, q_for_octaves, shelf_q }
import ./gain_step { GainStep }
import ./grid { Curve, Level, Span, points_per_octave }
import ./response { SampleRate, curve_of }

pub data Search { residual: Curve, range: Span, rate: SampleRate, gain_step: GainStep }

// A filter's settings before they're rounded. `position` is on the grid.
data Guess { shape: Shape, position: F64, octaves: F64, decibels: F64 = 6.0 }

data Trial { guess: Guess, merit: F64 }

const near_enough = grid.one_decibel / 2
const starting_widths = [0.13, 0.33, 0.8, 2.0]
const gentle_widths = [0.13, 0.25, 0.45, 0.8, 1.3, 2.0]
const gentle_spacing = 3
const trials_to_refine = 5
const refining_rounds = 14

// Pushing a point away from the target is penalized this many times over. Otherwise one wide cut
// would flatten two booms, and dig a hole between them.
const harm_weight = 3.0

// A gentler filter than this can hardly be heard, and tends to nibble at the edge of a narrow dip.
pub const least_gain: Gain = 1.0

// Returns a few filters that pass `is_allowed`, with the most useful first.
pub fn Search.proposals(self, is_allowed: fn(Filter, Curve) -> Bool) -> List<Filter> {
  @best_of(@starting_guesses().filter_map(guess => @with_best_gain(guess, is_allowed)), is_allowed)
}

// The same, for when so little is allowed that those starting guesses may all be refused. It also
// starts from the gentlest peaks, at many more places and widths.
pub fn Search.thorough_proposals(self, is_allowed: fn(Filter, Curve) -> Bool) -> List<Filter> {
  var trials = @starting_guesses().filter_map(guess => @with_best_gain(guess, is_allowed))
  for point in @range.first..=@range.last by gentle_spacing {
    if @residual[point].abs() <= near_enough { continue }
    decibels = F64(if @residual[point] > 0 { -least_gain } else { least_gain })
    for octaves in gentle_widths {
      guess = Guess { shape: :peak, position: F64(point), octaves, decibels }
      if @attempt(guess, is_allowed) is some(trial) { trials.push(trial) }
    }
  }

  @best_of(trials, is_allowed)
}

fn Search.best_of(
  self,
  take trials: List<Trial>,
  is_allowed: fn(Filter, Curve) -> Bool,
) -> List<Filter> {
  trials.sort_by(trial => -trial.merit)

  // Every boost may yet be refused for the volume that it costs, so the best cut is always kept.
  best_cut = copy trials.first_where(trial => trial.guess.decibels < 0.0)
  trials.truncate(trials_to_refine)
  if best_cut is some(cut) and not trials.has(cut) { trials.push(cut) }

  refined = trials.map(trial => @refine(trial, is_allowed))
  refined.sorted_by(trial => -trial.merit).map(trial => trial.guess.filter(@gain_step))
}

// Puts filters in the order of `proposals`.
pub fn Search.ranked(self, filters: [Filter]) -> List<Filter> {
  filters.sorted_by(filter => -@merit(curve_of(filter, @rate)))
}

fn Guess.filter(self, gain_step: GainStep) -> Filter {
  Filter {
    shape: @shape,
    hertz: nearest_hertz(grid.hertz_of(@position)),
    gain: gain_step.nearest(@decibels),
    q: if @shape == :peak { nearest_q(q_for_octaves(@octaves)) } else { shelf_q },
  }
}

fn Search.starting_guesses(self) -> List<Guess> {
  var guesses = List<Guess>()
  for point in @trouble_spots() {
    position = F64(point)
    for octaves in starting_widths { guesses.push(Guess { shape: :peak, position, octaves }) }
    for shape in [Shape.low_shelf, Shape.high_shelf] {
      guesses.push(Guess { shape, position, octaves: 2.0 })
    }
  }

  guesses
}

// The highest and the lowest point in each third of an octave, unless they're near the target.
fn Search.trouble_spots(self) -> List<Int> {
  points = List.filled_by(@range.size(), i => @range.first + i)
  var spots = List<Int>()
  for stretch in points.chunks(points_per_octave / 3) {
    levels = stretch.map(point => @residual[point]).sorted()
    (lowest, highest) = (levels[0], levels[levels.size - 1])
    if lowest < -near_enough { spots.push(@middle_point_at(lowest, stretch)) }
    if highest > near_enough { spots.push(@middle_point_at(highest, stretch)) }
  }

  spots
}

// A table in whole decibels gives its peaks flat tops.
fn Search.middle_point_at(self, level: Level, stretch: [Int]) -> Int {
  tied = stretch.filter(point => @residual[point] == level)
  tied[tied.size / 2]
}

// A curve is nearly proportional to its gain, so least squares gives the gain directly. If that
// much isn't allowed, less of it may be.
fn Search.with_best_gain(self, guess: Guess, is_allowed: fn(Filter, Curve) -> Bool) -> Trial? {
  curve = curve_of(guess.filter(@gain_step), @rate)
  var overlap = 0.0, weight = 0.0
  for point in @range.first..=@range.last {
    overlap += F64(curve[point]) * F64(@residual[point])
    weight += F64(curve[point]).powi(2)
  }

  (ideal, gentlest) = (-guess.decibels * overlap / weight, F64(least_gain))
  for decibels in [ideal, 0.6 * ideal, 0.3 * ideal, ideal.clamp(-gentlest, gentlest)] {
    if @attempt(Guess { ..guess, decibels }, is_allowed) is some(trial) { return trial }
  }

  none
}

// Moves one setting at a time while that helps, and takes smaller steps once it doesn't.
fn Search.refine(self, start: Trial, is_allowed: fn(Filter, Curve) -> Bool) -> Trial {
  var best = start, step = 1.0
  for _ in 0..refining_rounds {
    nearby = best.guess.neighbors(step).filter_map(guess => @attempt(guess, is_allowed))
    if nearby.max_by(trial => trial.merit) is some(next) and next.merit > best.merit {
      best = next
    } else {
      step /= 2.0
    }
  }

  best
}

fn Guess.neighbors(self, step: F64) -> List<Guess> {
  [step, -step].flat_map(change => [
    Guess { ..self, position: @position + change * 6.0 * @octaves },
    Guess { ..self, octaves: @octaves * (change * 0.4).exp2() },
    Guess { ..self, decibels: @decibels + change },
  ])
}

// Returns none unless the guess is allowed, and does more good than harm.
fn Search.attempt(self, guess: Guess, is_allowed: fn(Filter, Curve) -> Bool) -> Trial? {
  filter = guess.filter(@gain_step)
  if filter.gain.abs() < least_gain or not @suits_range(filter) { return none }
  curve = curve_of(filter, @rate)
  merit = @merit(curve)
  if merit > 0.0 and is_allowed(filter, curve) { Trial { guess, merit } } else { none }
}

fn Search.merit(self, curve: Curve) -> F64 {
  var merit = 0.0
  for point in @range.first..=@range.last {
    merit += merit_of(F64(curve[point]), F64(@residual[point]))
  }

  merit
}

fn merit_of(change: F64, before: F64) -> F64 {
  after = before + change
  harm = if after * change > 0.0 { min(after.abs(), change.abs()) } else { 0.0 }
  before * before - after * after - harm_weight * harm * harm
}

// A shelf changes everything on one side of it, so the range has to reach that end. A low one never
// boosts, since that would drive a small woofer far below what it can play.
fn Search.suits_range(self, filter: Filter) -> Bool {
  if not @range.has(filter.center()) { return false }
  match filter.shape {
    :peak => true
    :low_shelf => filter.gain < 0.0 and grid.hertz_at(@range.first) <= 80.0
    :high_shelf => grid.hertz_at(@range.last) >= 10000.0
  }
}
