// A made-up measurement of bookshelf speakers in a small room, for the page to open with.
import ./filter { Filter }
import ./grid { Span, point_count }
import ./measurement { Measurement }
import ./bank { combine }

// The room has three booms and two nulls, and the speaker has a soft crossover and a bright
// tweeter.
const flaws: List<Filter> = [
  Filter { hertz: 57.0, gain: 12.5, q: 4.0 },
  Filter { hertz: 84.0, gain: -11.0, q: 9.0 },
  Filter { hertz: 121.0, gain: 9.0, q: 2.6 },
  Filter { hertz: 186.0, gain: -8.5, q: 10.0 },
  Filter { hertz: 265.0, gain: 5.0, q: 2.4 },
  Filter { hertz: 2300.0, gain: -4.2, q: 1.1 },
  Filter { hertz: 9000.0, gain: 3.0, q: 1.6 },
]

pub const small_room: Measurement = measure_small_room()

fn measure_small_room() -> Measurement {
  speaker =
    List.filled_by(point_count, point => grid.to_level(76.0 + roll_off(point) + ripple(point)))
  Measurement {
    name: "Example: bookshelf speakers in a small room",
    levels: grid.added(speaker, combine(flaws, :khz_96)),
    span: Span { first: 0, last: point_count - 1 },
  }
}

fn roll_off(point: Int) -> F64 {
  hertz = grid.hertz_at(point)
  -10.0 * ((1.0 + (42.0 / hertz).powi(6)) * (1.0 + (hertz / 19000.0).powi(8))).log10()
}

fn ripple(point: Int) -> F64 {
  x = F64(point)
  0.3 * (x * 0.19).sin() + 0.2 * (x * 0.47 + 1.0).sin() + 0.12 * (x * 1.13 + 2.0).sin()
}
