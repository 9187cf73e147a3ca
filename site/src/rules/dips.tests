const everywhere = Span { first: 0, last: 480 }

// Each step is a first point, a last point, and the level that's added from one to the other.
fn stepped(steps: [(Int, Int, Level)]) -> Curve {
  List.filled_by(point_count, point => steps.filter(it => it.0 <= point <= it.1).sum(it => it.2))
}

test "a dip is narrow up to the chosen width, and wide past it" {
  excess = stepped([(100, 115, -8000)])
  expect narrow_dips(excess, 16) == [Span { first: 100, last: 115 }]
  expect not is_wide_dip(excess, everywhere, 108, 16)
  expect narrow_dips(excess, 15).is_empty() and is_wide_dip(excess, everywhere, 108, 15)
}

test "a notch is found inside a deeper valley, and on top of a hump" {
  excess = stepped([(100, 200, each(-9000, 9000)), (150, 153, -3000)])
  expect narrow_dips(excess, 16) == [Span { first: 150, last: 153 }]
}

test "ripple isn't marked, but a boost can't be aimed at it" {
  ripple = stepped([(100, 103, -1999)])
  expect narrow_dips(ripple, 16).is_empty() and not is_wide_dip(ripple, everywhere, 101, 16)
  expect narrow_dips(stepped([(100, 103, -2000)]), 16).size == 1
}

test "a peak isn't a dip, and nor is a roll-off at either end" {
  excess = stepped([(0, 5, -9000), (100, 103, 9000), (477, 480, -9000)])
  expect narrow_dips(excess, 16).is_empty() and not is_wide_dip(excess, everywhere, 101, 16)
}

test "dips that are apart are listed apart" {
  excess = stepped([(100, 102, -9000), (110, 111, -4000)])
  expect narrow_dips(excess, 8) == [Span { first: 100, last: 102 }, Span { first: 110, last: 111 }]
}
