import ./dips { Band }
import ./helpers { boosted_dip, error_left, opened_on }
import ./response { SampleRate }
import ./rooms { Comb, combed_project, flawed, judged_curves }
import ./tables { valley }
import ./target { Preset }

test "each suggestion lowers the shown error, and spares narrow dips, smoothed or not" (
  comb: Comb,
  width: DipWidth,
  preset: Preset,
  smoothing: Smoothing,
) {
  var project = Project { ..combed_project(comb, width, preset), smoothing, bank: Bank(3) }
  var all_at_once = copy project
  while project.advice() is :add(next) {
    (before, after) = (project.bank.curve(), next.bank.curve())
    expect project.fit().rms(after).round_to(2) < project.fit().rms(before).round_to(2)
    for (excess, points) in judged_curves(project) {
      band = Band.of(excess, project.fit().ends)
      for point in 0..point_count {
        if band.narrow_dip_at(point, points) is not none {
          expect after[point] - before[point] <= 100
        }
      }
    }

    project.take_suggestion(next.filter)
    expect project.bank == next.bank
  }

  all_at_once.take_all_suggestions()
  expect all_at_once.bank == project.bank and boosted_dip(all_at_once) is none
}

test "any lone boom gets a suggestion that takes away most of the error" (
  place: u8,
  height: u8,
  sharpness: u8,
  smoothing: Smoothing,
  dip_width: DipWidth,
  max_boost: MaxBoost,
  rate: SampleRate,
) {
  boomy = flawed(place, 3.0 + F64(height) / 25.0, 1.5 + F64(sharpness) / 50.0, smoothing)
  expect error_left(Project { ..boomy, dip_width, max_boost, bank: Bank(1, rate: rate) }) < 0.25
}

test "any lone wide dip gets a suggestion that takes away most of the error" (
  place: u8,
  depth: u8,
  sharpness: u8,
  smoothing: Smoothing,
  rate: SampleRate,
) {
  thin = flawed(place, -3.0 - F64(depth) / 85.0, 1.0 + F64(sharpness) / 500.0, smoothing)
  expect error_left(Project { ..thin, bank: Bank(1, rate: rate) }) < 0.25
}

test "an offer that's gone stale isn't taken if it would now boost a narrow dip" {
  :add(offer) = opened_on([valley]).advice() else panic("a valley needs a boost")
  var project = opened_on([valley + "200 55"])
  project.take_suggestion(offer.filter)
  expect project.bank.filters.is_empty()
}
