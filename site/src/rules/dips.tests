const everywhere = Span { first: 0, last: 480 }
const uncut = CutEnds {}

// Each step is a first point, a last point, and the level that's added from one to the other.
fn stepped(steps: [(Int, Int, Level)]) -> Curve {
  List.filled_by(point_count, point => steps.filter(it => it.0 <= point <= it.1).sum(it => it.2))
}

// The stretches that a curve would have hatched, if it were the only one that's searched.
pub fn narrow_stretches(excess: Curve, ends: CutEnds, width: Int) -> List<Span> {
  band = Band.of(excess, ends)
  join(List.filled_by(point_count, point => band.narrow_dip_at(point, width)).filter_map(it => it))
}

test "a dip is narrow up to the chosen width, and wide past it" {
  excess = stepped([(100, 115, -8000)])
  expect narrow_stretches(excess, uncut, 16) == [Span { first: 100, last: 115 }]
  expect not is_wide_dip(excess, everywhere, 108, 16)
  expect narrow_stretches(excess, uncut, 15).is_empty() and is_wide_dip(excess, everywhere, 108, 15)
}

test "a notch is found inside a deeper valley, and on top of a hump" {
  excess = stepped([(100, 200, each(-9000, 9000)), (150, 153, -3000)])
  expect narrow_stretches(excess, uncut, 16) == [Span { first: 150, last: 153 }]
}

test "ripple isn't marked, but a boost can't be aimed at it" {
  ripple = stepped([(100, 103, -1999)])
  expect narrow_stretches(ripple, uncut, 16).is_empty()
    and not is_wide_dip(ripple, everywhere, 101, 16)
  expect narrow_stretches(stepped([(100, 103, -2000)]), uncut, 16).size == 1
}

test "a peak isn't a dip, and nor is a roll-off at either end" {
  excess = stepped([(0, 5, -9000), (100, 103, 9000), (477, 480, -9000)])
  expect narrow_stretches(excess, uncut, 16).is_empty()
    and not is_wide_dip(excess, everywhere, 101, 16)
}

test "dips that are apart are listed apart" {
  excess = stepped([(100, 102, -9000), (110, 111, -4000)])
  expect narrow_stretches(excess, uncut, 8)
    == [Span { first: 100, last: 102 }, Span { first: 110, last: 111 }]
}

test "a dip that's cut off is narrow up to the chosen width, counting only what was measured" {
  (ends, step, measured) = each(
    (CutEnds { last: 200 }, (185, 480, -8000), Span { first: 185, last: 200 }),
    (CutEnds { first: 200 }, (0, 215, -8000), Span { first: 200, last: 215 }),
  )
  expect narrow_stretches(stepped([step]), ends, 16) == [measured]
  expect narrow_stretches(stepped([step]), ends, 15).is_empty()
}

test "a table that's shorter than the chosen width is a dip only if it's 2 dB under the target" {
  ends = CutEnds { first: 200, last: 210 }
  expect narrow_stretches(stepped([(0, 480, each(-1999, 0, 5000))]), ends, 16).is_empty()
  expect narrow_stretches(stepped([(0, 480, -2000)]), ends, 16) == [Span { first: 200, last: 210 }]
}

fn bottoms(excess: Curve, ends: CutEnds) -> List<Int> {
  band = Band.of(excess, ends)
  List.filled_by(point_count, point => point).filter(point => band.has_bottom_at(point, 16))
}

test "a dip's bottom is its lowest point, or all of them if it's flat, and not its slopes" {
  expect bottoms(stepped([(100, 106, -5000), (102, 102, -1000)]), uncut) == [102]
  expect bottoms(stepped([(100, 106, -5000), (102, 103, -9000)]), uncut) == [102, 103]
  expect bottoms(stepped([(100, 140, -5000)]), uncut).is_empty()
}

test "two nulls in one hatched stretch each have a bottom" {
  excess = stepped([(100, 106, -5000), (101, 101, -9000), (105, 105, -4000)])
  expect narrow_stretches(excess, uncut, 16).size == 1 and bottoms(excess, uncut) == [101, 105]
}

test "a cut-off dip's bottom is among the points that were measured" {
  excess = stepped([(198, 480, -5000), (200, 480, -1000), (201, 480, -1000)])
  expect bottoms(excess, CutEnds { last: 200 }) == [200]
}

test "every stretch that's hatched has a bottom" (steps: List<(u8, u8, i8)>, last: u8?) {
  excess = stepped(
    steps.map(((first, size, level)) => (Int(first), Int(first) + Int(size) % 24, 100 * Int(level)))
  )
  ends = CutEnds { last: last.map(it => Int(it)) }
  found = bottoms(excess, ends)
  for dip in narrow_stretches(excess, ends, 16) { expect found.any(point => dip.has(point)) }
}
