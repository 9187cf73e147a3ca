import test_tabs { css, open_tab, wait }
import ../rules/helpers { rows_of }
import ../rules/tables { boom, five_nulls, null_frequencies, shallow_dip, treble_dip, valley }
import ../screen {
  add_peak, enter, figure, filter_level, gains, is_hatched, load, load_target, offer_table,
  speaker_level,
}

with test_tabs

test "the target follows its sliders, and a preset resets them" {
  tab = open_tab("/")
  level = speaker_level(tab, ".target", 1000.0)
  tab.type("Level", "-3")
  expect (speaker_level(tab, ".target", 1000.0) - level).round_to(1) == -3.0
  tab.type("Tilt", "-1")
  tab.type("Bass lift", "4")
  expect (speaker_level(tab, ".target", 20.0) - speaker_level(tab, ".target", 5120.0)).is_near(
    12.0,
    0.11,
  )
  expect tab.is_visible("−1.0 dB/oct") and tab.attribute("Flat", "aria-pressed") == "false"
  tab.click("Flat")
  expect speaker_level(tab, ".target", 20.0) == level
    and tab.attribute("Flat", "aria-pressed") == "true"
}

test "a pasted target resets the sliders, a preset replaces it, and Undo brings it back" {
  set_time_limit(120s)
  tab = open_tab("/")
  load(tab, boom)
  tab.type("Bass lift", "3")
  tab.type("Level", "2")
  load_target(tab, rows_of(["20 6 / 80 0 / 20000 0"]))
  expect ["Bass lift", "Level"].map(slider => tab.value(slider).to_float()) == [0.0, 0.0]
  notice = "The target is built on “Pasted table”."
  expect tab.is_visible(notice) and figure(tab, "error") == "2.55 dB"
  tab.click("Flat")
  expect not tab.is_visible(notice) and figure(tab, "error") == "2.41 dB"
  tab.click("Undo")
  expect tab.is_visible(notice) and figure(tab, "error") == "2.55 dB"
}

test "the example's soft crossover is boosted, unless it counts as a narrow dip" {
  tab = open_tab("/")
  (width, is_boosted) = each(("1/3 octave", true), ("2 octaves", false))
  tab.type("Narrowest dip to boost", width)
  tab.click("Add all that help")
  expect (filter_level(tab, ".combined", 2300.0) > 0.0) == is_boosted
  expect filter_level(tab, ".combined", 84.0) <= 0.0
    and filter_level(tab, ".combined", 186.0) <= 0.0
}

test "suggestions keep 0.1 dB under the most boost" {
  tab = open_tab("/")
  tab.type("Most boost", "2")
  wait(1s)
  tab.click("Add all that help")
  expect figure(tab, "cut") == "−1.9 dB"
}

test "the range decides what's scored and suggested, and its thumbs follow Undo" {
  tab = open_tab("/")
  tab.type("Lowest frequency", "384")
  wait(1s)
  expect tab.texts(css("#range")) == ["5.12 kHz to 16 kHz"]
    and figure(tab, "miss").starts_with("+2.")
  tab.click("Add all that help")
  expect filter_level(tab, ".combined", 57.0) == 0.0
    and filter_level(tab, ".combined", 9000.0) < -2.0
  for _ in 0..2 { tab.click("Undo") }
  expect tab.value("Lowest frequency") == "56" and tab.texts(css("#range")) == ["45 Hz to 16 kHz"]
}

test "a new measurement's range starts where its bass does, and the level is kept" {
  tab = open_tab("/")
  (level, shown) = each(("2", "+2.0 dB"), ("-12", "−12.0 dB"), ("12", "+12.0 dB"))
  tab.type("Level", level)
  load(tab, "20 45\n60 75\n20000 75")
  expect tab.texts(css("#range")) == ["57 Hz to 16 kHz"]
    and tab.texts(css(".amount")).last() == shown
  if level == "2" { expect figure(tab, "error") == "2.01 dB" }
}

test "one row of rumble that's within 2 dB of the target counts as the start of the bass" {
  tab = open_tab("/")
  (rumble, range, error) =
    each((74, "20 Hz to 16 kHz", "5.12 dB"), (72, "57 Hz to 16 kHz", "0.11 dB"))
  load(tab, rows_of(["20 {rumble} / 25 55 / 35 60 / 60 75 / 20000 75"]))
  expect tab.texts(css("#range")) == [range] and figure(tab, "error") == error
}

test "the equipment can't be given fewer places than there are filters" {
  tab = open_tab("/")
  for _ in 0..3 { tab.click("Add a peak") }
  enter(tab, "Filters allowed", "2")
  expect tab.is_visible("To allow only 2, first delete 1 filter.")
  expect tab.value("Filters allowed") == "8" and figure(tab, "used") == "3 of 8"
  enter(tab, "Filters allowed", "3")
  expect figure(tab, "used") == "3 of 3" and tab.is_disabled("Add a peak")
}

test "the list shows every filter of the largest equipment" {
  set_time_limit(120s)
  tab = open_tab("/")
  enter(tab, "Filters allowed", "32")
  for _ in 0..32 { tab.click("Add a peak") }
  expect tab.count(css("#filters .switch")) == 32 and tab.is_disabled("Add a peak")
}

// The cookbook gives 1.63 dB at 48 kHz, and 3.28 dB at 96 kHz.
test "the sample rate changes the shape of a high peak" {
  tab = open_tab("/")
  add_peak(tab, "16000", "10", "1.41")
  expect filter_level(tab, ".combined", 10240.0) == 1.6
  tab.type("Sample rate", "96 kHz")
  expect filter_level(tab, ".combined", 10240.0) == 3.3
}

// The boom falls by 0.25 dB a point on each side, so its top 17 points average 1.06 dB under its
// peak.
test "smoothing rounds off the measurement that's drawn and scored" {
  tab = open_tab("/")
  load(tab, "20 70\n40 70\n80 82\n160 70\n20k 70")
  tab.type("Smoothing", "1/3 octave")
  expect speaker_level(tab, ".measured", 80.0) == 80.9 and figure(tab, "miss") == "+10.9 dB"
}

test "a dip of 0.4 octaves is hatched and left alone once half an octave is chosen" {
  tab = open_tab("/")
  load(tab, "20 70\n758 70\n1000 65\n1320 70\n20k 70")
  expect tab.count(css(".narrow-dip")) == 0 and tab.has_text(css("#advice strong"), "Boost")
  tab.type("Narrowest dip to boost", "1/2 octave")
  expect tab.count(css(".narrow-dip")) == 1 and tab.is_disabled("Add this filter")
}

test "five nulls stay hatched and unboosted, while the error follows the smoothing" {
  tab = open_tab("/")
  load(tab, five_nulls)
  expect figure(tab, "error") == "2.07 dB"
  for smoothing in ["None", "1/12 octave", "1/3 octave", "1/6 octave"] {
    tab.type("Smoothing", smoothing)
    for hertz in null_frequencies { expect is_hatched(tab, hertz) }
    expect tab.is_visible("Nothing more to suggest")
  }

  expect figure(tab, "error") == "1.45 dB"
  expect tab.screen().contains("Dips that are narrow without smoothing stay hatched")
}

test "under any smoothing, a valley is hatched if it has a null, and boosted if it has none" {
  tab = open_tab("/")
  has_null = each(true, false)
  load(tab, if has_null { valley + "200 55" } else { valley })
  for smoothing in ["None", "1/12 octave", "1/6 octave", "1/3 octave"] {
    tab.type("Smoothing", smoothing)
    expect tab.count(css(".narrow-dip")) == (if has_null { 1 } else { 0 })
    expect is_hatched(tab, 200.0) == has_null
    expect tab.has_text(css("#advice strong"), "Boost") != has_null
  }
}

test "adding all that help under smoothing fills a wide dip, and spares the nulls" {
  tab = open_tab("/")
  load(tab, five_nulls + treble_dip)
  tab.type("Smoothing", "1/6 octave")
  tab.click("Add all that help")
  expect 4.0 <= filter_level(tab, ".combined", 4000.0) <= 6.0
  for hertz in null_frequencies { expect filter_level(tab, ".combined", hertz) <= 0.1 }
}

fn step_gain_and_error(tab: test_tabs.BrowserTab) -> Text {
  "{tab.value("Gain step")} {gains(tab)} {figure(tab, "error")}"
}

test "choosing a step rounds the gain, and each Undo brings back a step with its gain" {
  tab = open_tab("/")
  load(tab, boom)
  add_peak(tab, "60", "-6.3", "2.00")
  var seen: List<Text> = [step_gain_and_error(tab)]
  for step in ["0.5 dB", "1 dB", "0.1 dB"] {
    tab.type("Gain step", step)
    seen.push(step_gain_and_error(tab))
  }

  expect seen
    == ["tenth -6.3 1.06 dB", "half -6.5 1.03 dB", "whole -6.0 1.12 dB", "tenth -6.0 1.12 dB"]
  for index in reverse 0..3 {
    tab.click("Undo")
    expect step_gain_and_error(tab) == seen[index]
  }
}

test "every gain is rounded, on or off, and stays so after a reload or a new measurement" {
  set_time_limit(120s)
  tab = open_tab("/")
  load(tab, boom)
  for gain in ["-0.4", "-2.5", "-3.6", "-14.8"] { add_peak(tab, "60", gain, "2") }
  tab.click("Filter 3 on")
  tab.type("Gain step", "1 dB")
  for event in ["none", "reload", "measurement"] {
    if event == "reload" { tab.reload() }
    if event == "measurement" {
      offer_table(tab, shallow_dip, name: "Shallow")
      tab.click("Keep my filters for the new measurement")
      tab.click("Use as measurement")
    }

    expect gains(tab) == "0.0 -2.0 -4.0 -15.0" and tab.value("Gain step") == "whole"
    expect [1, 2, 3, 4].map(it => tab.is_checked("Filter {it} on")) == [true, true, false, true]
  }
}

test "a new measurement keeps the step, even if it drops the filters" {
  tab = open_tab("/")
  tab.type("Gain step", "0.5 dB")
  tab.click("Add a peak")
  load(tab, boom)
  expect gains(tab) == "" and tab.value("Gain step") == "half"
}

test "the figure, the graph and the export all have the volume cut in whole steps" {
  set_time_limit(120s)
  tab = open_tab("/")
  load(tab, boom)
  for hertz in ["100", "200"] { add_peak(tab, hertz, "4.0", "1.41") }
  tab.click("Equalizer APO")
  for (step, cut) in [("0.1 dB", "4.8"), ("0.5 dB", "5.0"), ("1 dB", "5.0")] {
    tab.type("Gain step", step)
    expect figure(tab, "cut") == "−{cut} dB" and tab.is_visible("Headroom {cut} dB")
    expect tab.has_text(css("#settings"), "Preamp: -{cut} dB")
  }

  tab.click("Filter 2 on")
  expect figure(tab, "cut") == "−4.0 dB"
}
