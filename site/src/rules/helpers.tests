// Builds the values that the rules' tests start from.
import ./bank { Bank }
import ./filter { Filter }
import ./gain_step { GainStep }
import ./measurement { Measurement, Smoothing }
import ./project { Project }
import ./readings
import ./seats { Seats }

// To keep a table short, the tests may put a slash between its rows.
pub fn rows_of(lines: [Str]) -> Text { lines.join("\n").replace(" / ", "\n") + "\n" }

pub fn measure(table: Str, name: Str = "Test") -> Measurement {
  Measurement(name, readings.parse(rows_of([table])).rows)
}

pub fn seats_of(measurements: [Measurement]) -> Seats {
  var seats = Seats(measurements[0])
  for measurement in measurements[1..] {
    if not seats.add(measurement) { panic("{measurement.name} was refused") }
  }

  seats
}

// Filters past the 32nd are left out.
pub fn bank_of(filters: [Filter], step: GainStep = :tenth) -> Bank {
  var bank = Bank(32, step: step)
  for filter in filters { _ = bank.add(filter) }
  bank
}

// The first table is used as the measurement, the rest are added as seats, and the settings are
// chosen after that. The seats are named "Seat 1", "Seat 2" and so on.
pub fn opened_on(tables: [Text], smoothing: Smoothing = :off, step: GainStep = :tenth) -> Project {
  measurements = List.filled_by(tables.size, i => measure(tables[i], name: "Seat {i + 1}"))
  var project = Project()
  project.load(measurements[0])
  project.bank.set_step(step)
  Project { ..project, seats: seats_of(measurements), smoothing }
}
