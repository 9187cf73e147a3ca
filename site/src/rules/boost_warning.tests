import ./filter { Filter, nearest_hertz }
import ./helpers { bank_of, boosted_dip, opened_on }
import ./measurement { Smoothing }
import ./project { DipWidth, Project }
import ./rooms { Comb, combed_project, flawed }
import ./tables { begins_in_null, ends_in_null, five_nulls, lone_null, null_frequencies }
import ./target { Preset }

fn warning_for(table: Str, filters: [Filter]) -> BoostedDip? {
  boosted_dip(Project { ..opened_on([table]), bank: bank_of(filters) })
}

test "a lift of exactly 0.1 dB gets no warning, and a cut beside a boost counts" {
  boost = Filter { hertz: 198.7, gain: 0.1, q: 1.0 }
  expect warning_for(lone_null, [boost]) is none
  expect warning_for(lone_null, [boost, boost]) == BoostedDip { bottom: 159, lift: 200 }
  expect warning_for(lone_null, [boost, boost, Filter { ..boost, gain: -0.1 }]) is none
}

test "the warning names the most boosted null, and the lowest of those that tie" {
  hertz = each(null_frequencies)
  peak = Filter { hertz: nearest_hertz(hertz), gain: 3.0, q: 2.0 }
  expect warning_for(five_nulls, [peak])?.bottom == grid.point_nearest(hertz)
  shelf = Filter { shape: :low_shelf, hertz: 20000.0, gain: 3.0, q: 0.7 }
  expect warning_for(five_nulls, [shelf]) == BoostedDip { bottom: 144, lift: 3000 }
}

test "a boost beside a null is judged by the null's bottom, and not by its slope" {
  project = Project {
    ..flawed(100, -12.0, 6.0, :off),
    bank: bank_of([Filter { hertz: 500.0, gain: 3.0, q: 2.0 }]),
  }

  expect boosted_dip(project) == BoostedDip { bottom: 196, lift: project.bank.curve()[196] }
}

test "a suggested boost gets a warning once a greater width makes its dip narrow" {
  var project = Project {
    ..opened_on(["20 75\n160 75\n200 67\n250 75\n20000 75"]),
    dip_width: :twelfth,
  }

  project.take_all_suggestions()
  expect boosted_dip(project) is none
  expect boosted_dip(Project { ..project, dip_width: :third })?.bottom == 159
}

test "a boost on a null that the table cuts off gets a warning, under any smoothing" {
  (table, null) = each((ends_in_null, 293.0), (begins_in_null, 200.0))
  bank = bank_of([Filter { hertz: nearest_hertz(null), gain: 4.0, q: 1.41 }])
  dip = boosted_dip(Project { ..opened_on([table], smoothing: each(Smoothing.all)), bank })
  expect dip?.bottom == grid.point_nearest(null)
}

test "a list that lifts everything gets a warning just when something is hatched" (
  comb: Comb,
  width: DipWidth,
  preset: Preset,
  smoothing: Smoothing,
) {
  bank = bank_of([Filter { shape: :low_shelf, hertz: 20000.0, gain: 0.2, q: 0.7 }])
  project = Project { ..combed_project(comb, width, preset), smoothing, bank }
  match project.narrow_dips().first() {
    some(lowest) =>
      expect boosted_dip(project) is some(dip) and lowest.has(dip.bottom) and dip.lift == 200
    none => expect boosted_dip(project) is none
  }
}
