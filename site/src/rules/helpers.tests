// Builds the values that the rules' tests start from, and reads what the page would do with them.
import ./bank { Bank }
import ./boost_warning { BoostedDip, most_boosted }
import ./filter { Filter }
import ./gain_step { GainStep }
import ./grid
import ./measurement { Measurement, Smoothing }
import ./project { Project }
import ./readings
import ./seats { Seats }

// To keep a table short, the tests may put a slash between its rows.
pub fn rows_of(lines: [Str]) -> Text { lines.join("\n").replace(" / ", "\n") + "\n" }

pub fn measure(table: Str, name: Str = "Test") -> Measurement {
  Measurement(name, readings.parse(rows_of([table])).rows)
}

pub fn seats_of(measurements: [Measurement]) -> Seats {
  var seats = Seats(measurements[0])
  for measurement in measurements[1..] {
    if not seats.add(measurement) { panic("{measurement.name} was refused") }
  }

  seats
}

// Filters past the 32nd are left out.
pub fn bank_of(filters: [Filter], step: GainStep = :tenth) -> Bank {
  var bank = Bank(32, step: step)
  for filter in filters { _ = bank.add(filter) }
  bank
}

// The first table is used as the measurement, the rest are added as seats, and the settings are
// chosen after that. The seats are named "Seat 1", "Seat 2" and so on.
pub fn opened_on(tables: [Text], smoothing: Smoothing = :off, step: GainStep = :tenth) -> Project {
  measurements = List.filled_by(tables.size, i => measure(tables[i], name: "Seat {i + 1}"))
  var project = Project()
  project.load(measurements[0])
  in_steps(Project { ..project, seats: seats_of(measurements), smoothing }, step)
}

pub fn in_steps(take project: Project, step: GainStep) -> Project {
  project.bank.set_step(step)
  project
}

// The decibels by which "Add all that help" lifts each frequency.
pub fn lifts(take project: Project, frequencies: [F64]) -> List<F64> {
  before = project.bank.curve()
  project.take_all_suggestions()
  curve = grid.subtracted(project.bank.curve(), before)
  frequencies.map(hertz => grid.to_decibels(curve[grid.point_nearest(hertz)]))
}

// The share of the error that the first suggestion leaves.
pub fn error_left(project: Project) -> F64 {
  :add(next) = project.advice() else return 1.0
  project.fit().rms(next.bank.curve()) / project.fit().rms(grid.flat)
}

pub fn is_hatched(project: Project, hertz: F64) -> Bool {
  project.narrow_dips().any(it => it.has(grid.point_nearest(hertz)))
}

pub fn boosted_dip(project: Project) -> BoostedDip? {
  most_boosted(project.dip_bottoms(), project.bank.curve())
}
