test "each step is as big as its label says" {
  for step in GainStep.all {
    expect Tenths.read(step.label.cut(' ').0) == Tenths.units(step.tenths)
  }
}

// Tries every gain that the equipment takes.
fn nearest_by_trying(step: GainStep, thousandths: Int) -> Gain? {
  settings = List.filled_by(300 / step.tenths + 1, index => index * step.tenths - 150)
  nearest = try settings.min_by(tenths => ((100 * tenths - thousandths).abs(), tenths.abs()))
  Tenths.units(nearest)
}

test "every gain goes to the nearest step, and halfway goes toward zero" {
  step = each(GainStep.all)
  for tenths in -150..=150 {
    expect step.round(Tenths.units(tenths)) == nearest_by_trying(step, 100 * tenths)
  }
}

test "any number of decibels goes straight to the nearest coarse step, within the limits" {
  step = each(GainStep.half, GainStep.whole)
  for hundredths in -1600..=1600 {
    expect step.nearest(F64(hundredths) / 100.0) == nearest_by_trying(step, 10 * hundredths)
  }
}

test "halfway between two tenths goes away from zero" {
  expect GainStep.tenth.nearest(2.25) == 2.3 and GainStep.tenth.nearest(-2.25) == -2.3
}
