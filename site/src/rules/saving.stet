// How a project is saved, and how one that was saved in an older form is opened.
part of project

pub Project is Json {
  is_saved = true
  version = 2
  fn upgrade(take old: ProjectV1) -> Project {
    Project {
      seats: Seats(old.measurement),
      smoothing: old.smoothing,
      target: old.target,
      bank: old.bank,
      range: old.range,
      dip_width: old.dip_width,
      max_boost: old.max_boost,
    }
  }
}

// A project as it was saved before there were seats.
data ProjectV1 {
  measurement: Measurement,
  smoothing: Smoothing = :off,
  target: Target = Target {},
  bank: Bank,
  range: Span,
  dip_width: DipWidth = :third,
  max_boost: MaxBoost = 6.0,
}

pub ProjectV1 is Json
