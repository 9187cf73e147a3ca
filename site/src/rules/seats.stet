// The measurements of one room, each taken at a seat.
import json { Json }
import ./grid { Span, point_count, points_per_octave }
import ./measurement { Measurement }

pub const max_seats = 8

pub data Seat { measurement: Measurement, is_on: Bool = true }

pub type Seats { pub readonly all: List<Seat> }
  claim @all.size <= max_seats
  // Whichever of them are on, there's something to average.
  claim any seat in @all { seat.is_on }
  // allow(slow-guard): there are eight at most.
  claim every one in @all {
    every other in @all { one.measurement.span.first <= other.measurement.span.last }
  }

pub Seats is Json

pub fn Seats.new(measurement: Measurement) -> Seats {
  claim identical(result.all, [Seat { measurement }])

  Seats { all: [Seat { measurement }] }
}

// The measurements of the seats that are on.
pub fn Seats.on(self) -> List<Measurement> {
  claim result.size == @all.count(it => it.is_on) and result.size >= 1

  @all.filter(it => it.is_on).map(it => it.measurement)
}

// Where a seat's measurement is among those, unless it's off.
pub fn Seats.place_among_on(self, index: Int) -> Int? {
  claim (result is not none) == (@all.get(index)?.is_on == true)
  claim if result is some(place) { identical(@on()[place], @all[index].measurement) }

  seat = try @all.get(index)
  prove identical(@all, @all[..index] + [seat] + @all[index + 1..])
  if seat.is_on { @all[..index].filter(it => it.is_on).size } else { none }
}

pub table Refusal | message: Str {
  full            | "There are eight seats already. Delete one to add this as another."
  too_far_apart   | "This can't be another seat, since it and all the others, on or off, would have less than an octave in common."
}

// Why a table that covers `span` can't be another seat, if it can't.
pub fn Seats.refusal(self, span: Span) -> Refusal? {
  spec shares_an_octave = any first in span.first..=span.last - 48 {
    every seat in @all {
      seat.measurement.span.has(first) and seat.measurement.span.has(first + 48)
    }
  }

  claim (result == Refusal.full) == (@all.size == 8)
  claim (result is none) == (@all.size < 8 and shares_an_octave)

  if @all.size == max_seats { return Refusal.full }
  shared = grid.overlap(@all.map(it => it.measurement.span) + [span])
  if shared is some(it) and it.last - it.first >= points_per_octave { return none }
  Refusal.too_far_apart
}

// Returns false, and changes nothing, if the seat is refused.
pub fn Seats.add(edit self, measurement: Measurement) -> Bool {
  claim result == ((old self).refusal(measurement.span) is none)
  claim if result {
    identical(@all, old @all + [Seat { measurement }])
  } else {
    identical(self, old self)
  }

  if @refusal(measurement.span) is not none { return false }
  @all.push(Seat { measurement })
  true
}

// The name for a new seat that wasn't given one.
pub fn Seats.free_name(self) -> Text {
  var number = 2
  while @all.any(it => it.measurement.name == "Seat {number}") { number += 1 }
  "Seat {number}"
}

pub fn Seats.is_last_on(self, index: Int) -> Bool {
  claim result == (every other, seat in @all { other == index or not seat.is_on })

  for other, seat in @all {
    if other != index and seat.is_on { return false }
  }

  true
}

// The last seat that's on stays on.
pub fn Seats.switch(edit self, index: Int, is_on: Bool) {
  require 0 <= index < @all.size

  claim identical(@all[index], Seat {
    ..(old @all)[index],
    is_on: is_on or (old self).is_last_on(index),
  })

  claim @all.size == old @all.size
  claim every other, seat in old @all { other == index or identical(@all[other], seat) }

  if not @is_last_on(index) { @all[index].is_on = is_on }
}

// The last seat that's on isn't deleted.
pub fn Seats.delete(edit self, index: Int) {
  require 0 <= index < @all.size

  claim if (old self).is_last_on(index) {
    identical(self, old self)
  } else {
    identical(@all, (old @all)[..index] + (old @all)[index + 1..])
  }

  if not @is_last_on(index) { _ = @all.remove(index) }
}

pub proof fn switching_off_is_deleting(seats: Seats, index: Int) {
  require 0 <= index < seats.all.size

  claim identical(switched_off(seats, index).on(), deleted(seats, index).on())
}

// A claim can't edit the seats, so these two return a changed copy.
pub fn switched_off(take seats: Seats, index: Int) -> Seats {
  require 0 <= index < seats.all.size

  seats.switch(index, false)
  seats
}

pub fn deleted(take seats: Seats, index: Int) -> Seats {
  require 0 <= index < seats.all.size

  seats.delete(index)
  seats
}
