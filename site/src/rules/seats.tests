import ./helpers { measure, seats_of }
import ./tables { bass_only, boom }

fn names(measurements: [Measurement]) -> Text { measurements.map(it => it.name).join(" ") }

// On the graph, 150 Hz is 48 points under 300 Hz, and 153 Hz is 47.
test "a seat needs an octave in common with all the others, even those that are off" {
  var seats = seats_of([measure(boom), measure(bass_only)])
  seats.switch(1, each(true, false))
  for table in ["160 75 / 20000 75", "153 75 / 20000 75", "1000 75 / 20000 75", "40 75 / 70 75"] {
    expect seats.refusal(measure(table).span) == Refusal.too_far_apart
      and not seats.add(measure(table))
  }

  expect seats.add(measure("150 75 / 20000 75")) and seats.all.size == 3
}

test "a ninth seat is refused, even if some are off" {
  var seats = seats_of(List.filled(8, measure(boom)))
  seats.switch(3, each(true, false))
  expect seats.refusal(measure(boom).span) == Refusal.full and not seats.add(measure(boom))
  seats.delete(3)
  expect seats.add(measure(boom))
}

test "an unnamed seat gets the lowest number from 2 that no seat has, on or off" {
  expect Seats(measure(boom)).free_name() == "Seat 2"
  var seats = seats_of(["Seat 4", "Seat 2"].map(name => measure(boom, name: name)))
  seats.switch(1, false)
  expect seats.free_name() == "Seat 3"
  seats.delete(1)
  expect seats.free_name() == "Seat 2"
}

test "the last seat that's on can't be switched off or deleted" {
  var seats = seats_of(["Left", "Middle", "Right"].map(name => measure(boom, name: name)))
  seats.switch(0, false)
  seats.delete(2)
  if each(true, false) { seats.switch(1, false) } else { seats.delete(1) }
  expect names(seats.on()) == "Middle" and seats.all.size == 2
  seats.switch(0, true)
  expect names(seats.on()) == "Left Middle"
}
