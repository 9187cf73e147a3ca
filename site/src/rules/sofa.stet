// The seats that are on, and their average, which one list of filters has to suit.
import ./fit { Fit }
import ./grid { Curve, Span, point_count }

// Each seat has its own target, but is scored at the average's points.
pub data Sofa { average: Fit, seats: List<Fit> }

// A seat's curve, shifted so that its own target would lie on the average's.
pub fn Sofa.aligned(self, seat: Fit) -> Curve {
  claim every point in 0..point_count {
    result[point] - @average.target[point] == seat.measured[point] - seat.target[point]
  }

  grid.added(seat.excess(), @average.target)
}

// Whether changing the correction from `before` to `after` leaves every seat no worse off.
pub fn Sofa.is_fair(self, before: Curve, after: Curve) -> Bool {
  claim result == (every seat in @seats {
    seat.error(after) <= seat.error(grid.flat) or seat.error(after) <= seat.error(before)
  })

  not @seats.any(seat => is_worse_off(seat, before, after))
}

// The names of the seats that such a change would be unfair to.
pub fn Sofa.worse_off(self, before: Curve, after: Curve) -> List<Text> {
  claim result.is_empty() == @is_fair(before, after)

  @seats.filter(seat => is_worse_off(seat, before, after)).map(seat => seat.name)
}

// A seat may give back what it has gained, but no more.
fn is_worse_off(seat: Fit, before: Curve, after: Curve) -> Bool {
  error = seat.error(after)
  error > seat.error(before) and error > seat.error(grid.flat)
}

// How far a filter may go at one seat. The search tries thousands, which `is_fair` is too slow for.
pub type Leeway { residual: Curve, range: Span, most_error: Int }

pub fn Sofa.leeways(self, before: Curve) -> List<Leeway> {
  @seats.map(seat => Leeway {
    residual: seat.residual(before),
    range: seat.range,
    most_error: max(seat.error(before), seat.error(grid.flat)),
  })
}

pub fn Leeway.allows(self, lift: Curve) -> Bool {
  var error = 0
  for point in @range.first..=@range.last {
    miss = @residual[point] + lift[point]
    error += miss * miss
  }

  error <= @most_error
}
