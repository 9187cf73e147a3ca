import test_tabs { css, open_tab, wait }
import ../rules/tables { boom, lone_null }
import ../screen {
  add_peak, enter, figure, filter_level, gains, load, number, settings, speaker_level, y_of_gain,
}

with test_tabs

test "typed filters are summed, and correct the response" {
  tab = open_tab("/")
  expect tab.is_visible("There are no filters yet.")
  add_peak(tab, "640", "6", "1.41")
  add_peak(tab, "640", "-2", "1.41")
  expect tab.texts(css(".width")) == ["1.00 octaves", "1.00 octaves"]
  expect [40.0, 640.0, 905.0].map(hertz => filter_level(tab, ".combined", hertz)) == [0.0, 4.0, 2.0]
  lift = speaker_level(tab, ".corrected", 640.0) - speaker_level(tab, ".measured", 640.0)
  expect lift.round_to(1) == 4.0
  expect figure(tab, "cut") == "−4.0 dB" and tab.is_visible("Headroom 4.0 dB")
  expect tab.texts(css("#used dd")) == ["2 of 8 6 free"]
}

test "switching a filter off draws just what deleting it does" {
  tab = open_tab("/")
  add_peak(tab, "57", "-9", "4")
  add_peak(tab, "2300", "5", "1")
  add_peak(tab, "9000", "-3", "2")
  with_it = results(tab)
  tab.click("Filter 2 on")
  switched_off = results(tab)
  expect switched_off != with_it and tab.texts(css("#used dd")) == ["3 of 8 1 switched off"]
  tab.click("Filter 2 on")
  expect results(tab) == with_it
  tab.click("Delete filter 2")
  expect results(tab) == switched_off and settings(tab, 2) == "9000.0 -3.0 2.00"
}

test "at the page's end, a second click in the same place switches the same filter back on" {
  set_time_limit(120s)
  tab = open_tab("/")
  (width, height) = each((1920, 1080), (1366, 768))
  tab.resize(width, height)
  load(tab, boom)
  tab.click("Add this filter")
  add_peak(tab, "200", "4.0", "2.00")
  tab.click("Get settings")
  tab.hover("Filter 2 on")
  for is_on in [false, true] {
    tab.pointer_down()
    tab.pointer_up()
    wait(1s)
    expect tab.is_checked("Filter 1 on") and tab.is_checked("Filter 2 on") == is_on
    expect tab.has_text(css("#settings"), "60.0 Hz")
    expect tab.has_text(css("#settings"), "200.0 Hz") == is_on
  }
}

fn results(tab: test_tabs.BrowserTab) -> List<Text?> {
  [
    tab.attribute(css(".combined"), "points"),
    tab.attribute(css(".corrected"), "points"),
    figure(tab, "error"),
    figure(tab, "cut"),
  ]
}

test "a setting that's out of range, or no number, changes nothing" {
  tab = open_tab("/")
  add_peak(tab, "640", "6", "1")
  enter(tab, each("Filter 1 frequency", "Filter 1 gain", "Filter 1 Q"), each("99999", "loud", ""))
  expect filter_level(tab, ".combined", 640.0) == 6.0
}

test "a typed gain is rounded to a step in its field too, and one that's too big is still refused" {
  tab = open_tab("/")
  load(tab, boom)
  tab.type("Gain step", "0.5 dB")
  add_peak(tab, "640", "0", "1.41")
  for typed in ["-6.2", "-5.9"] {
    enter(tab, "Filter 1 gain", typed)
    expect gains(tab) == "-6.0" and filter_level(tab, ".combined", 640.0) == -6.0
  }

  for refused in ["-15.2", "-3.25"] {
    enter(tab, "Filter 1 gain", refused)
    expect filter_level(tab, ".combined", 640.0) == -6.0
  }
}

test "a sharp peak becomes a gentle shelf" {
  tab = open_tab("/")
  add_peak(tab, "640", "-6", "8")
  tab.type("Filter 1 shape", "Low shelf")
  expect settings(tab, 1) == "640 -6 0.70" and figure(tab, "cut") == "0.0 dB"
  expect filter_level(tab, ".combined", 40.0) == -6.0
}

fn shape_q_and_error(tab: test_tabs.BrowserTab) -> Text {
  "{tab.value("Filter 1 shape")} {tab.value("Filter 1 Q")} {figure(tab, "error")}"
}

test "a peak that was a shelf keeps the shelf's Q, and each change of shape is a step to undo" {
  set_time_limit(120s)
  tab = open_tab("/")
  load(tab, boom)
  tab.click("Add this filter")
  expect settings(tab, 1) == "60.0 -12.2 3.86" and figure(tab, "error") == "0.57 dB"
  for shape in ["Low shelf", "Peak"] { tab.type("Filter 1 shape", shape) }
  expect shape_q_and_error(tab) == "peak 0.70 3.30 dB"
  for _ in 0..2 { tab.click("Undo") }
  expect shape_q_and_error(tab) == "peak 3.86 0.57 dB"
  tab.press("ctrl+y")
  expect tab.value("Filter 1 shape") == "low_shelf"
}

test "a double click on Delete takes one filter, and Delete all takes the rest" {
  tab = open_tab("/")
  for _ in 0..8 { tab.click("Add a high shelf") }
  expect tab.is_disabled("Add a peak")
  tab.double_click("Delete filter 1")
  expect figure(tab, "used") == "7 of 8" and tab.is_enabled("Add a peak")
  tab.click("Delete all")
  expect figure(tab, "used") == "0 of 8"
}

test "a filter's own curve, the headroom's line and the worst miss are each its own number" {
  tab = open_tab("/")
  load(tab, "20 70\n20k 70")
  add_peak(tab, "640", "-2", "2")
  add_peak(tab, "640", "7", "2")
  expect filter_level(tab, ".own-curve.selected", 640.0) == 7.0
  expect number(tab, css(".headroom line"), "y1") == y_of_gain(tab, 5.0)
  expect tab.texts(css("#miss dd")) == ["+5.0 dB at 640 Hz"]
}

fn warnings(tab: test_tabs.BrowserTab) -> List<Text> { tab.texts(css("#filters #boost-warning p")) }

test "a boost on a null gets a warning, until it's switched off, deleted or made a cut" {
  set_time_limit(120s)
  tab = open_tab("/")
  load(tab, lone_null)
  add_peak(tab, "200", "4.0", "1.41")
  warning: List<Text> = ["Your filters boost the narrow dip at 199 Hz by 4.0 dB."]
  expect warnings(tab) == warning and filter_level(tab, ".combined", 200.0) == 4.0
  for button in ["Filter 1 on", "Delete filter 1"] {
    tab.click(button)
    expect warnings(tab).is_empty()
    tab.click("Undo")
    expect warnings(tab) == warning
  }

  enter(tab, "Filter 1 gain", "-4.0")
  expect warnings(tab).is_empty()
}

test "the example's suggestions bring no warning, and one follows a filter as it moves" {
  tab = open_tab("/")
  tab.click("Add all that help")
  expect figure(tab, "used") == "6 of 8" and warnings(tab).is_empty()
  tab.click("Delete all")
  add_peak(tab, "186", "0", "4")
  tab.press_in("Filter 1", "shift+up")
  expect warnings(tab) == ["Your filters boost the narrow dip at 185 Hz by 1.0 dB."]
}
