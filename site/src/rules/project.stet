// Everything that the owner has entered.
import json { Json }
import ./average { average }
import ./bank { Bank }
import ./dips { Band, is_narrow_dip, is_wide_dip }
import ./filter { Filter, Tenths }
import ./fit { Excesses, Fit }
import ./grid { Curve, Level, Marks, Point, Span, point_count }
import ./headroom { volume_cut }
import ./measurement { Measurement, Smoothing }
import ./sample
import ./seats { Seats }
import ./sofa { Sofa }
import ./spill { max_spill }
import ./suggest {
  Limits, Suggestion, first_vetted, proposals, spared_seats, suggest, vet, vet_for_average,
  with_all_suggestions,
}
import ./target { Offset, Target }

pub table DipWidth | label: Str    | points: Int {
  twelfth          | "1/12 octave" | 4
  sixth            | "1/6 octave"  | 8
  quarter          | "1/4 octave"  | 12
  third            | "1/3 octave"  | 16
  half             | "1/2 octave"  | 24
  two_thirds       | "2/3 octave"  | 32
  one              | "1 octave"    | 48
  two              | "2 octaves"   | 96
}

pub type MaxBoost = Tenths where 0.0 <= it <= 12.0

pub data Project {
  seats: Seats,
  smoothing: Smoothing = :off,
  target: Target = Target {},
  bank: Bank,
  range: Span,
  dip_width: DipWidth = :third,
  max_boost: MaxBoost = 6.0,
}

pub Project is Json {
  is_saved = true
  version = 2
  fn upgrade(take old: ProjectV1) -> Project {
    Project {
      seats: Seats(old.measurement),
      smoothing: old.smoothing,
      target: old.target,
      bank: old.bank,
      range: old.range,
      dip_width: old.dip_width,
      max_boost: old.max_boost,
    }
  }
}

// A project as it was saved before there were seats.
data ProjectV1 {
  measurement: Measurement,
  smoothing: Smoothing = :off,
  target: Target = Target {},
  bank: Bank,
  range: Span,
  dip_width: DipWidth = :third,
  max_boost: MaxBoost = 6.0,
}

pub ProjectV1 is Json

pub fn Project.new() -> Project {
  range = Span { first: grid.point_nearest(45.0), last: grid.point_nearest(16000.0) }
  Project { seats: Seats(sample.small_room), bank: Bank(8), range }
}

pub fn Project.is_example(self) -> Bool { @seats == Seats(sample.small_room) }

// A speaker that's still quiet above this frequency is thin, and not just out of bass.
const highest_roll_off = 120.0

// The range is made to start where the new speaker's bass does, since nothing can fill in the rest.
pub fn Project.load(edit self, measurement: Measurement) {
  claim identical(self, Project { ..old self, seats: @seats, range: @range })

  @seats = Seats(measurement)

  // "Level" moves the whole target, which says nothing about where the speaker's bass is.
  unmoved = Target { ..@target, offset: 0.0 }.curve_for(measurement)
  excess = grid.subtracted(measurement.smoothed(@smoothing), unmoved)
  bass_start = excess.find_where(level => level > -2 * grid.one_decibel) else 0
  first = min(bass_start, grid.point_nearest(highest_roll_off))
  @range = Span { first: min(first, @range.last), last: @range.last }
}

// Setting "Level" before a measurement is used gives the same range as setting it afterward.
pub proof fn level_leaves_the_range(project: Project, offset: Offset, measurement: Measurement) {
  claim if range_after_loading(project, measurement) returns range
      and range_after_loading(
        Project { ..project, target: Target { ..project.target, offset } },
        measurement,
      ) returns at_other_level {
    range == at_other_level
  }
}

// A claim can't edit a project, so this loads into a copy.
fn range_after_loading(take project: Project, measurement: Measurement) -> Span {
  project.load(measurement)
  project.range
}

// What's drawn, scored and corrected.
pub fn Project.measurement(self) -> Measurement { average(@seats.on()) }

pub fn Project.fit(self) -> Fit {
  claim identical(result, @fit_of(@measurement(), @scored_range(@measurement().span)))

  measurement = @measurement()
  @fit_of(measurement, @scored_range(measurement.span))
}

pub fn Project.sofa(self) -> Sofa {
  claim identical(result.average, @fit()) and result.seats.size == @seats.on().size
  claim every index, table in @seats.on() {
    identical(result.seats[index], @fit_of(table, @fit().range))
  }

  mean = @fit()
  Sofa { average: mean, seats: @seats.on().map(table => @fit_of(table, mean.range)) }
}

// The curves, the figures and the hatching all follow from the sofa.
pub proof fn seat_off_is_seat_deleted(project: Project, index: Int) {
  require 0 <= index < project.seats.all.size

  claim if seats.switched_off(project.seats, index) returns off
      and seats.deleted(project.seats, index) returns gone
      and Project { ..project, seats: off }.sofa() returns with_it_off
      and Project { ..project, seats: gone }.sofa() returns without_it {
    identical(with_it_off, without_it)
  }

  claim if seats.switched_off(project.seats, index) returns off
      and seats.deleted(project.seats, index) returns gone
      and Project { ..project, seats: off }.advice() returns with_it_off
      and Project { ..project, seats: gone }.advice() returns without_it {
    identical(with_it_off, without_it)
  }

  seats.switching_off_is_deleting(project.seats, index)
}

// A table as it would be if it were pasted alone, but scored in `range`.
fn Project.fit_of(self, measurement: Measurement, range: Span) -> Fit {
  claim result.unsmoothed == measurement.levels and result.scatter == measurement.scatter
  claim result.measured == measurement.smoothed(@smoothing)
  claim result.target == @target.curve_for(measurement)
  claim result.span == measurement.span and result.range == range
  claim result.ends == measurement.cut_ends()

  Fit {
    name: measurement.name,
    measured: measurement.smoothed(@smoothing),
    unsmoothed: measurement.levels,
    target: @target.curve_for(measurement),
    span: measurement.span,
    ends: measurement.cut_ends(),
    range,
    scatter: measurement.scatter,
  }
}

// Only what was measured can be scored. If the chosen range has none of that, all of it is.
fn Project.scored_range(self, measured: Span) -> Span {
  spec overlaps = @range.first <= measured.last and measured.first <= @range.last
  claim measured.has(result.first) and measured.has(result.last)
  claim every point in 0..point_count {
    result.has(point) == (measured.has(point) and (@range.has(point) or not overlaps))
  }

  grid.overlap([@range, measured]) else measured
}

// Smoothing makes a dip look wider than it is, so its own width is added to the chosen one.
pub fn Project.limits(self) -> Limits {
  claim result.dip_width >= @dip_width.points
  claim result.dip_width == @dip_width.points + 2 * @smoothing.reach
  claim result.unsmoothed_dip_width == @dip_width.points

  // The setting is in tenths of a decibel, and a level is in thousandths.
  claim result.max_boost == @max_boost.units * 100

  Limits {
    dip_width: @dip_width.points + 2 * @smoothing.reach,
    unsmoothed_dip_width: @dip_width.points,
    max_boost: grid.to_level(F64(@max_boost)),
  }
}

// Whether a table has a narrow dip here, as it's drawn, in its single rows, in those with no
// target, or once it's smoothed.
spec fn Project.has_narrow_dip(self, excess: Excesses, point: Point) -> Bool {
  is_narrow_dip(excess.table, excess.rows.ends, point, @dip_width.points)
    or excess.rows.is_narrow_dip(point, @dip_width.points)
    or excess.own_rows.is_narrow_dip(point, @dip_width.points)
    or is_narrow_dip(
      excess.smoothed,
      excess.rows.ends,
      point,
      @dip_width.points + 2 * @smoothing.reach,
    )
}

// Whatever the target and the smoothing, a null of the average or of a seat is such a dip, so all
// that's claimed of those below holds for it.
pub proof fn nulls_are_narrow_dips(project: Project, point: Point) {
  claim if project.sofa().excesses() returns excesses {
    every index, table in [project.measurement()] + project.seats.on() {
      if table.has_null(point, project.dip_width.points) {
        project.has_narrow_dip(excesses[index], point)
      }
    }
  }
}

// The dips that are hatched on the graph, be they the average's or any seat's.
pub fn Project.narrow_dips(self) -> List<Span> {
  claim every excess in @sofa().excesses() {
    every point in 0..point_count {
      if @has_narrow_dip(excess, point) { dips.covers(result, point) }
    }
  }

  var found = List<Span>()
  excesses = @sofa().excesses()
  for done, excess in excesses {
    invariant every earlier in excesses[..done] {
      every point in 0..point_count {
        if @has_narrow_dip(earlier, point) { dips.covers(found, point) }
      }
    }

    found += @narrow_dips_of(excess)
  }

  dips.join(found)
}

fn Project.narrow_dips_of(self, excess: Excesses) -> List<Span> {
  claim every point in 0..point_count {
    if @has_narrow_dip(excess, point) { dips.covers(result, point) }
  }

  limits = @limits()
  found =
    List.filled_by(point_count, point => excess.narrow_dip_at(point, limits.unsmoothed_dip_width))
  unsmoothed = dips.join(found.filter_map(it => it))

  // The rows have every narrow dip that the table does.
  proof dips.band_keeps_dips(excess.rows, excess.table, @dip_width.points)

  // This runs on every frame while a slider moves, so the same curve isn't searched twice.
  if @smoothing == :off and excess.smoothed == excess.table { return unsmoothed }
  unsmoothed + dips.narrow_dips(excess.smoothed, excess.rows.ends, limits.dip_width)
}

// Whether a hatched dip has its bottom here, be it a table's or its smoothed curve's.
spec fn Project.is_dip_bottom(self, excess: Excesses, point: Point) -> Bool {
  smoothed = Band.of(excess.smoothed, excess.rows.ends)
  excess.rows.is_bottom(point, @dip_width.points)
    or excess.own_rows.is_bottom(point, @dip_width.points)
    or (@smoothing != :off and smoothed.is_bottom(point, @dip_width.points + 2 * @smoothing.reach))
}

// The points at which the owner is warned of a boost.
pub fn Project.dip_bottoms(self) -> Marks {
  claim every point in 0..point_count {
    result[point] == (any excess in @sofa().excesses() { @is_dip_bottom(excess, point) })
  }

  // The owner is never sent to look for a dip that isn't hatched.
  claim if @narrow_dips() returns hatched {
    every point in 0..point_count {
      if result[point] { dips.covers(hatched, point) }
    }
  }

  grid.marked_in_any(@sofa().excesses().map(excess => @dip_bottoms_of(excess)))
}

fn Project.dip_bottoms_of(self, excess: Excesses) -> Marks {
  claim every point in 0..point_count { result[point] == @is_dip_bottom(excess, point) }

  (limits, rows, smoothed) = (@limits(), excess.rows, Band.of(excess.smoothed, excess.rows.ends))
  List.filled_by(point_count, point => {
    rows.has_bottom_at(point, limits.unsmoothed_dip_width)
      or excess.own_rows.has_bottom_at(point, limits.unsmoothed_dip_width)
      or (@smoothing != :off and smoothed.has_bottom_at(point, limits.dip_width))
  })
}

pub data BoostedDip { bottom: Point, lift: Level }

// The hatched dip that the owner is warned of, where `curve` is the list's.
pub fn most_boosted(bottoms: Marks, curve: Curve) -> BoostedDip? {
  // There's one just when the list lifts a bottom by more than 0.1 dB.
  claim (result is none) == (every point in 0..point_count {
    if bottoms[point] { curve[point] <= 100 }
  })

  claim if result is some(dip) {
    bottoms[dip.bottom] and dip.lift == curve[dip.bottom] and dip.lift > 100
  }

  // It has the greatest lift, and on a tie the lowest frequency.
  claim if result is some(dip) {
    every point in 0..point_count {
      if bottoms[point] {
        curve[point] < dip.lift or (curve[point] == dip.lift and point >= dip.bottom)
      }
    }
  }

  var worst: BoostedDip? = none
  for point, lift in curve {
    if bottoms[point] and lift > (worst?.lift else max_spill) {
      worst = BoostedDip { bottom: point, lift }
    }
  }

  worst
}

// `unfair_to` names the seats for whose sake a filter was turned down.
pub type Advice = add(Suggestion) | no_room | unfair_to(List<Text>) | nothing_helps

pub fn Project.advice(self) -> Advice {
  // Whatever the smoothing, it lifts no narrow dip of the average or of a seat by more than 0.1 dB.
  claim if result is :add(next)
      and @bank.curve() returns before
      and next.bank.curve() returns after {
    every excess in @sofa().excesses() {
      every point in 0..point_count {
        if @has_narrow_dip(excess, point) { after[point] - before[point] <= 100 }
      }
    }
  }

  // It reduces the error that the page shows, which does follow the smoothing.
  claim if result is :add(next) {
    @fit().error(next.bank.curve()) < @fit().error(@bank.curve())
  }

  // It takes no seat's error above what that has with no filters, or any further above it.
  claim if result is :add(next) {
    every seat in @sofa().seats {
      seat.error(next.bank.curve()) <= max(seat.error(grid.flat), seat.error(@bank.curve()))
    }
  }

  // It adds the one filter that it names, and leaves the rest of the list alone.
  claim if result is :add(next) {
    next.bank.filters == @bank.filters + [next.filter]
      and next.bank.capacity == @bank.capacity
      and next.bank.rate == @bank.rate
      and next.bank.step == @bank.step
  }

  // Its gain is one that the equipment takes.
  claim if result is :add(next) { @bank.step.divides(next.filter.gain) }

  // It keeps within "Most boost", or no further past it than the owner has gone himself.
  claim if result is :add(next) {
    volume_cut(next.bank) <= max(@max_boost.units * 100, volume_cut(@bank))
  }

  // A boost is centered in a dip that was measured to be wider than the chosen width.
  claim if result is :add(next) and next.filter.gain > 0.0 {
    is_wide_dip(
      @fit().residual(@bank.curve()),
      @measurement().span,
      next.filter.center(),
      @dip_width.points,
    )
  }

  // There's a suggestion unless the list is full, or `vet` finds no proposal worth adding.
  claim (result is :no_room) == (@bank.filters.size == @bank.capacity)
  claim if result is :nothing_helps | :unfair_to(_) {
    every filter in proposals(@sofa(), @bank, @limits()) {
      vet(@sofa(), @bank, @limits(), filter) is none
    }
  }

  // Seats are named just when a proposal is turned down only for their sake.
  claim if result is :nothing_helps {
    every filter in proposals(@sofa(), @bank, @limits()) {
      vet_for_average(@sofa(), @bank, @limits(), filter) is none
    }
  }

  claim if result is :unfair_to(names) {
    not names.is_empty() and any filter in proposals(@sofa(), @bank, @limits()) {
      vet_for_average(@sofa(), @bank, @limits(), filter) is some(next)
        and names == @sofa().worse_off(@bank.curve(), next.bank.curve())
    }
  }

  if @bank.is_full() { return :no_room }
  (sofa, limits) = (@sofa(), @limits())
  filters = proposals(sofa, @bank, limits)
  if first_vetted(sofa, @bank, limits, filters) is some(next) { return :add(next) }
  names = spared_seats(sofa, @bank, limits, filters)
  if names.is_empty() { :nothing_helps } else { :unfair_to(names) }
}

// Adds the filter that the page is offering. It's checked again, which costs far less than a
// search, so that no rule depends on the offer being up to date.
pub fn Project.take_suggestion(edit self, filter: Filter) {
  spec start = old self
  claim identical(self, Project { ..start, bank: @bank })

  // The advice is never refused, and gives just the list that it promised.
  claim if start.advice() returns :add(next) and next.filter == filter { @bank == next.bank }

  // Nothing is added unless it passes the check that proves each rule.
  claim @bank == (vet(start.sofa(), start.bank, start.limits(), filter)?.bank else start.bank)

  if vet(@sofa(), @bank, @limits(), filter) is some(next) { @bank = next.bank }
}

pub fn Project.take_all_suggestions(edit self) {
  spec start = old self

  // It only adds filters to the end of the list.
  claim identical(self, Project { ..start, bank: @bank })
  claim @bank.extends(start.bank)

  // Together they lift no narrow dip by more than 0.1 dB, be it the average's or a seat's.
  claim if start.bank.curve() returns before and @bank.curve() returns after {
    every excess in start.sofa().excesses() {
      every point in 0..point_count {
        if start.has_narrow_dip(excess, point) { after[point] - before[point] <= 100 }
      }
    }
  }

  // If there are any, they reduce the error, and they keep within "Most boost".
  claim @bank == start.bank
    or start.fit().error(@bank.curve()) < start.fit().error(start.bank.curve())
  claim volume_cut(@bank) <= max(@max_boost.units * 100, volume_cut(start.bank))

  // Together they take no seat's error above what that has with no filters, or any further above
  // it.
  claim every seat in start.sofa().seats {
    seat.error(@bank.curve()) <= max(seat.error(grid.flat), seat.error(start.bank.curve()))
  }

  // It doesn't stop while there's still one to take.
  claim suggest(start.sofa(), @bank, start.limits()) is none

  @bank = with_all_suggestions(@sofa(), @bank, @limits())
}
