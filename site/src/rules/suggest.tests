import ./bank { combine }
import ./dips { Band }
import ./fit { Fit }
import ./grid { Span, flat }
import ./helpers { bank_of }
import ./narrow_dips { DipWidths }
import ./sample
import ./target { Target }

const usual = Limits { dip_widths: DipWidths { unsmoothed: 16, smoothed: 16 }, max_boost: 6000 }
const audible = Span { first: 48, last: 463 }
const null = Filter { hertz: 160.0, gain: -8.0, q: 6.0 }

fn room_with(flaws: [Filter]) -> Fit {
  measured = combine(flaws, :khz_48)
  Fit { measured, unsmoothed: measured, target: flat, range: audible }
}

fn alone(fit: Fit) -> Sofa { Sofa { average: fit, seats: [fit] } }

fn take_all(fit: Fit, limits: Limits = usual) -> Bank {
  var bank = Bank(10)
  while suggest(alone(fit), bank, limits) is :add(next) { bank = next.bank }
  bank
}

test "a narrow dip is left alone, until a narrower width is chosen" {
  expect suggest(alone(room_with([null])), Bank(10), usual) is :refused(_)
  narrower = Limits { ..usual, dip_widths: DipWidths { unsmoothed: 4, smoothed: 4 } }
  expect take_all(room_with([null]), limits: narrower).curve()[144] > 5000
}

test "a wide dip is filled, but not if it has a null in it" {
  valley = Filter { hertz: 160.0, gain: -5.0, q: 0.8 }
  expect take_all(room_with([valley])).curve()[144] > 4500
  expect take_all(room_with([valley, null])).curve()[144] < 500
}

test "a null isn't boosted when the owner's own cut has made it look wide" {
  sharp = Filter { ..null, gain: -2.5 }
  bank = bank_of([Filter { hertz: 160.0, gain: -6.0, q: 0.5 }])
  fit = room_with([sharp])
  expect Band.of(fit.residual(bank.curve()), fit.ends).narrow_dip_at(144, 16) is none
  after = if suggest(alone(fit), bank, usual) is :add(next) { next.bank } else { bank }
  expect after.curve()[144] <= -5900
}

test "a deep dip is filled only as far as the boost limit" {
  fit = room_with([Filter { hertz: 1280.0, gain: -12.0, q: 0.7 }])
  expect 5500 <= volume_cut(take_all(fit)) <= 6000
  expect take_all(fit, limits: Limits { ..usual, max_boost: 0 }).filters.is_empty()
}

test "a full bank gets no suggestion" {
  fit = room_with([Filter { ..null, gain: 8.0 }, Filter { hertz: 3000.0, gain: 5.0, q: 1.0 }])
  :add(first) = suggest(alone(fit), Bank(1), usual) else panic("a boom needs a filter")
  expect suggest(alone(fit), first.bank, usual) is :no_room
}

test "the example's booms are tamed, and its crossover is filled" {
  fit = Fit {
    measured: sample.small_room.levels,
    unsmoothed: sample.small_room.levels,
    target: Target {}.curve_for(sample.small_room),
    range: audible,
  }

  residual = fit.residual(take_all(fit).curve())
  for hertz in [57.0, 121.0, 265.0, 2300.0, 9000.0] {
    point = grid.point_nearest(hertz)
    expect fit.excess()[point].abs() > 2000 and residual[point].abs() < 1500
  }
}

test "in any room, a suggestion lowers the error that's shown" (flaws: [Filter; 3], own: Filter) {
  (fit, bank) = (room_with(flaws), bank_of([own]))
  :add(next) = suggest(alone(fit), bank, usual) else return
  expect fit.rms(next.bank.curve()).round_to(2) < fit.rms(bank.curve()).round_to(2)
}

test "a proposal that breaks a rule is refused, and one that helps isn't" {
  boom = Filter { hertz: 2000.0, gain: 6.0, q: 2.0 }
  cure = Filter { ..boom, gain: -6.0 }
  harmful = each(Filter { ..null, gain: 5.0 }, boom, Filter { ..cure, gain: 0.0 })
  fit = room_with([null, boom])
  expect vet(alone(fit), Bank(2), usual, harmful) is none
  expect vet(alone(fit), Bank(2), usual, cure)?.filter == cure
}
