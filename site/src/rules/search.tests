const everywhere = Span { first: 0, last: 480 }

fn best_against(flaw: Filter, range: Span = everywhere) -> Filter? {
  search = Search { residual: curve_of(flaw, :khz_48), range, rate: :khz_48, gain_step: :tenth }
  search.proposals((_, _) => true).first()
}

test "a lone peak or dip is met by its opposite" {
  flaw =
    each(Filter { hertz: 57.0, gain: 9.0, q: 5.0 }, Filter { hertz: 2500.0, gain: -4.0, q: 0.9 })
  found = best_against(flaw) else panic("nothing was found")
  expect found.shape == :peak and (found.gain + flaw.gain).abs() <= 0.3
  expect (F64(found.hertz) / F64(flaw.hertz)).is_near(1.0, 0.02)
  expect (F64(found.q) / F64(flaw.q)).is_near(1.0, 0.1)
}

test "bright treble is met by a shelf, unless the range stops short of the top" {
  bright = Filter { shape: :high_shelf, hertz: 2000.0, gain: 4.0, q: 0.7 }
  expect best_against(bright)?.shape == Shape.high_shelf
  expect best_against(bright, range: Span { first: 0, last: 400 })?.shape == Shape.peak
}

test "a low shelf may cut, and never boosts" {
  heavy = Filter { shape: :low_shelf, hertz: 200.0, gain: 5.0, q: 0.7 }
  expect best_against(heavy)?.shape == Shape.low_shelf
  expect best_against(Filter { ..heavy, gain: -5.0 })?.shape == Shape.peak
}

test "a flat residual needs nothing" {
  expect best_against(Filter { hertz: 100.0, gain: 0.0, q: 1.0 }) is none
}

test "a sharp peak between two nulls is found" {
  var residual = grid.flat
  for point in 190..=210 {
    residual[point] = if (point - 200).abs() <= 3 { 8000 } else { -8000 }
  }

  found = Search { residual, range: everywhere, rate: :khz_48, gain_step: :tenth }.proposals(
    (it, _) => it.gain < 0.0
  )
  expect found.first()?.center() == 200
}
