// Everything that the owner has entered, and how it's scored.
import json { Json }
import ./average { average }
import ./bank { Bank }
import ./dips { is_wide_dip }
import ./filter { Filter, Tenths, level_of }
import ./fit { Fit }
import ./grid { Marks, Point, Span, point_count }
import ./headroom { volume_cut }
import ./measurement { Measurement, Smoothing }
import ./narrow_dips { DipWidths, dip_curves }
import ./sample
import ./seats { Seats }
import ./sofa { Sofa }
import ./suggest { spared_seats, suggest, with_all_suggestions }
import ./tactics { proposals }
import ./target { Offset, Target }
import ./vetting { Limits, Suggestion, vet, vet_for_average }

part advice, hatching, saving

pub table DipWidth | label: Str    | points: Int {
  twelfth          | "1/12 octave" | 4
  sixth            | "1/6 octave"  | 8
  quarter          | "1/4 octave"  | 12
  third            | "1/3 octave"  | 16
  half             | "1/2 octave"  | 24
  two_thirds       | "2/3 octave"  | 32
  one              | "1 octave"    | 48
  two              | "2 octaves"   | 96
}

pub type MaxBoost = Tenths where 0.0 <= it <= 12.0

pub data Project {
  seats: Seats,
  smoothing: Smoothing = :off,
  target: Target = Target {},
  bank: Bank,
  range: Span,
  dip_width: DipWidth = :third,
  max_boost: MaxBoost = 6.0,
}

pub fn Project.new() -> Project {
  range = Span { first: grid.point_nearest(45.0), last: grid.point_nearest(16000.0) }
  Project { seats: Seats(sample.small_room), bank: Bank(8), range }
}

pub fn Project.is_example(self) -> Bool { @seats == Seats(sample.small_room) }

// A speaker that's still quiet above this frequency is thin, and not just out of bass.
const highest_roll_off = 120.0

// The range is made to start where the new speaker's bass does, since nothing can fill in the rest.
pub fn Project.load(edit self, measurement: Measurement) {
  claim identical(self, Project { ..old self, seats: @seats, range: @range })

  @seats = Seats(measurement)

  // "Level" moves the whole target, which says nothing about where the speaker's bass is.
  unmoved = Target { ..@target, offset: 0.0 }.curve_for(measurement)
  excess = grid.subtracted(measurement.smoothed(@smoothing), unmoved)
  bass_start = excess.find_where(level => level > -2 * grid.one_decibel) else 0
  first = min(bass_start, grid.point_nearest(highest_roll_off))
  @range = Span { first: min(first, @range.last), last: @range.last }
}

// Setting "Level" before a measurement is used gives the same range as setting it afterward.
pub proof fn level_leaves_the_range(project: Project, offset: Offset, measurement: Measurement) {
  claim if range_after_loading(project, measurement) returns range
      and range_after_loading(
        Project { ..project, target: Target { ..project.target, offset } },
        measurement,
      ) returns at_other_level {
    range == at_other_level
  }
}

// A claim can't edit a project, so this loads into a copy.
fn range_after_loading(take project: Project, measurement: Measurement) -> Span {
  project.load(measurement)
  project.range
}

// What's drawn, scored and corrected.
pub fn Project.measurement(self) -> Measurement { average(@seats.on()) }

pub fn Project.fit(self) -> Fit {
  claim identical(result, @fit_of(@measurement(), @scored_range(@measurement().span)))

  measurement = @measurement()
  @fit_of(measurement, @scored_range(measurement.span))
}

pub fn Project.sofa(self) -> Sofa {
  claim identical(result.average, @fit()) and result.seats.size == @seats.on().size
  claim every index, table in @seats.on() {
    identical(result.seats[index], @fit_of(table, @fit().range))
  }

  mean = @fit()
  Sofa { average: mean, seats: @seats.on().map(table => @fit_of(table, mean.range)) }
}

// The curves, the figures and the hatching all follow from the sofa.
pub proof fn seat_off_is_seat_deleted(project: Project, index: Int) {
  require 0 <= index < project.seats.all.size

  claim if seats.switched_off(project.seats, index) returns off
      and seats.deleted(project.seats, index) returns gone
      and Project { ..project, seats: off }.sofa() returns with_it_off
      and Project { ..project, seats: gone }.sofa() returns without_it {
    identical(with_it_off, without_it)
  }

  claim if seats.switched_off(project.seats, index) returns off
      and seats.deleted(project.seats, index) returns gone
      and Project { ..project, seats: off }.advice() returns with_it_off
      and Project { ..project, seats: gone }.advice() returns without_it {
    identical(with_it_off, without_it)
  }

  seats.switching_off_is_deleting(project.seats, index)
}

// A table as it would be if it were pasted alone, but scored in `range`.
fn Project.fit_of(self, measurement: Measurement, range: Span) -> Fit {
  claim result.unsmoothed == measurement.levels and result.scatter == measurement.scatter
  claim result.measured == measurement.smoothed(@smoothing)
  claim result.target == @target.curve_for(measurement)
  claim result.span == measurement.span and result.range == range
  claim result.ends == measurement.cut_ends()

  Fit {
    name: measurement.name,
    measured: measurement.smoothed(@smoothing),
    unsmoothed: measurement.levels,
    target: @target.curve_for(measurement),
    span: measurement.span,
    ends: measurement.cut_ends(),
    range,
    scatter: measurement.scatter,
  }
}

// Only what was measured can be scored. If the chosen range has none of that, all of it is.
fn Project.scored_range(self, measured: Span) -> Span {
  spec overlaps = @range.first <= measured.last and measured.first <= @range.last
  claim measured.has(result.first) and measured.has(result.last)
  claim every point in 0..point_count {
    result.has(point) == (measured.has(point) and (@range.has(point) or not overlaps))
  }

  grid.overlap([@range, measured]) else measured
}

// Smoothing makes a dip look wider than it is, so its own width is added to the chosen one.
fn Project.dip_widths(self) -> DipWidths {
  claim result.smoothed == @dip_width.points + 2 * @smoothing.reach
  claim result.unsmoothed == @dip_width.points

  DipWidths { unsmoothed: @dip_width.points, smoothed: @dip_width.points + 2 * @smoothing.reach }
}

pub fn Project.limits(self) -> Limits {
  claim result.dip_widths == @dip_widths()

  // The setting is in tenths of a decibel, and a level is in thousandths.
  claim result.max_boost == @max_boost.units * 100

  Limits { dip_widths: @dip_widths(), max_boost: level_of(@max_boost) }
}
