import test_tabs { BrowserTab, css, open_tab, wait }
import ../rules/tables { boom }
import ../screen {
  add_peak, figure, filter_level, gains, load, offer_table, point_at, settings, speaker_level, x_of,
  y_of_gain,
}

with test_tabs

const untouched = "1000.0 0.0 1.41"

fn tab_with_a_peak() -> BrowserTab {
  tab = open_tab("/")
  tab.click("Add a peak")
  tab
}

fn begin_drag(tab: BrowserTab) {
  point_at(tab, 1000.0, 0.0)
  tab.pointer_down()
  point_at(tab, 160.0, 6.0)
}

test "the curve and the headroom follow a drag until it's let go" {
  tab = tab_with_a_peak()
  begin_drag(tab)
  expect filter_level(tab, ".combined", 160.0) == 6.0 and figure(tab, "cut") == "−6.0 dB"
  wait(2s)
  point_at(tab, 320.0, -4.0)
  tab.pointer_up()
  point_at(tab, 5000.0, 9.0)
  expect settings(tab, 1) == "320.0 -4.0 1.41"
}

test "a drag off the graph stops at the limits" {
  tab = tab_with_a_peak()
  begin_drag(tab)
  point_at(tab, 15.0, 40.0)
  tab.pointer_up()
  expect settings(tab, 1) == "20.0 15.0 1.41"
}

test "either side grip sets the width" {
  tab = tab_with_a_peak()
  (from, to) = each((1414.0, 2000.0), (707.0, 500.0))
  point_at(tab, from, 0.0)
  tab.pointer_down()
  point_at(tab, to, 5.0)
  expect settings(tab, 1) == "1000.0 0.0 0.67"
  point_at(tab, 1e6 / to, 0.0)
  expect settings(tab, 1) == "1000.0 0.0 12.00"
}

test "Escape puts a dragged filter back" {
  tab = tab_with_a_peak()
  begin_drag(tab)
  tab.press("escape")
  point_at(tab, 300.0, 3.0)
  tab.pointer_up()
  expect settings(tab, 1) == untouched
}

test "deleting a filter in the middle of its drag leaves the next one alone" {
  tab = tab_with_a_peak()
  tab.click("Add a high shelf")
  begin_drag(tab)
  tab.press("delete")
  tab.press("delete")
  point_at(tab, 300.0, 3.0)
  tab.pointer_up()
  expect figure(tab, "used") == "1 of 8" and settings(tab, 1) == "5000.0 0.0 0.70"
}

test "a finger drags a filter, and an interruption puts it back" {
  tab = tab_with_a_peak()
  tab.finger_down(css("#graph"), x_of(tab, 1000.0), y_of_gain(tab, 0.0))
  tab.finger_move(css("#graph"), x_of(tab, 1000.0), y_of_gain(tab, 10.0))
  expect settings(tab, 1) == "1000.0 10.0 1.41"
  tab.cancel_touch()
  expect settings(tab, 1) == untouched
}

test "the keys and the wheel adjust a filter" {
  tab = tab_with_a_peak()
  for key in ["shift+up", "down", "shift+right", "left", "pageup"] { tab.press_in("Filter 1", key) }
  expect settings(tab, 1) == "1130.0 0.9 1.55"
  tab.scroll_by("Filter 1", 0.0, 100.0)
  expect settings(tab, 1) == "1130.0 0.9 1.48"
}

test "on a dot, Page Down widens its filter, the space bar switches it, and Backspace deletes it" {
  tab = open_tab("/")
  load(tab, boom)
  add_peak(tab, "60", "-6.0", "2.00")
  tab.press_in("Filter 1", "pagedown")
  expect tab.value("Filter 1 Q") == "1.82"
  tab.press_in("Filter 1", "space")
  expect figure(tab, "error") == "2.41 dB" and figure(tab, "used") == "1 of 8"
  tab.press_in("Filter 1", "backspace")
  expect figure(tab, "error") == "2.41 dB" and figure(tab, "used") == "0 of 8"
}

test "a double click adds a peak there, but not on top of a dot" {
  tab = open_tab("/")
  for _ in 0..2 {
    point_at(tab, 400.0, -5.0)
    tab.double_click(css("#graph"))
  }

  expect figure(tab, "used") == "1 of 8"
  expect filter_level(tab, ".combined", 400.0).is_near(-5.0, 0.25)
}

test "a double click on a boom brings it to the target" {
  tab = open_tab("/")
  tab.point_at(css("#graph"), x_of(tab, 57.0), 60.0)
  tab.double_click(css("#graph"))
  expect speaker_level(tab, ".corrected", 57.0).is_near(speaker_level(tab, ".target", 57.0), 0.3)
}

test "a double click can't overfill the list" {
  tab = open_tab("/")
  for _ in 0..8 { tab.click("Add a peak") }
  point_at(tab, 100.0, -5.0)
  tab.double_click(css("#graph"))
  expect figure(tab, "used") == "8 of 8"
  expect tab.is_visible("Your equipment allows 8 filters. Delete one to make room.")
}

test "a dot can be picked from under its neighbor's grip, and Enter switches it off" {
  tab = tab_with_a_peak()
  add_peak(tab, "1414", "0", "1.41")
  point_at(tab, 1000.0, 0.0)
  tab.pointer_down()
  tab.pointer_up()
  tab.press("enter")
  expect not tab.is_checked("Filter 1 on") and tab.is_checked("Filter 2 on")
}

test "a double click on the suggestion's marker, or on its word, adds just that filter" {
  tab = open_tab("/")
  tab.double_click(each(css(".invitation .plus"), css(".invitation text", text: "Suggested")))
  expect figure(tab, "used") == "1 of 8"
}

test "a double click on a button of the dialog adds no peak, and the next on the graph adds one" {
  set_time_limit(120s)
  tab = open_tab("/")
  (width, height) = each((1920, 1080), (1366, 768))
  tab.resize(width, height)
  load(tab, boom)
  offer_table(tab, boom)
  (button, error) = each(
    ("Use as measurement", "2.41 dB"),
    ("Add as another seat", "2.41 dB"),
    ("Use as target", "0.00 dB"),
    ("Cancel", "2.41 dB"),
  )
  tab.double_click(button)
  expect figure(tab, "used") == "0 of 8" and tab.count(css("dialog")) == 0
  expect figure(tab, "error") == error
  point_at(tab, 400.0, -5.0)
  tab.double_click(css("#graph"))
  expect figure(tab, "used") == "1 of 8"
}

test "a setting that's still being typed is kept when a drag begins" {
  tab = tab_with_a_peak()
  tab.type("Filter 1 Q", "5")
  begin_drag(tab)
  tab.pointer_up()
  tab.reload()
  expect settings(tab, 1) == "160.0 6.0 5.00"
}

test "the arrow keys move a dot by one step, or by 1 dB with Shift, up to the limit" {
  tab = open_tab("/")
  (step, start, after_up, after_shift_down) = each(
    ("0.5 dB", "-6.0", "-5.5", "-6.5"),
    ("1 dB", "-6.0", "-5.0", "-6.0"),
    ("0.5 dB", "-15.0", "-14.5", "-15.0"),
  )
  tab.type("Gain step", step)
  add_peak(tab, "640", start, "1.41")
  tab.press_in("Filter 1", "up")
  expect gains(tab) == after_up
  tab.press_in("Filter 1", "shift+down")
  expect gains(tab) == after_shift_down
}

// Rounding to tenths first would take 2.53 dB to 2.5, and then to 2.
test "a dragged dot goes to the nearest step, while it's held and after" {
  tab = tab_with_a_peak()
  (step, landings) =
    each(("0.5 dB", "2.5 2.5 -6.0 -6.5 0.0 15.0"), ("1 dB", "2.0 3.0 -6.0 -6.0 0.0 15.0"))
  tab.type("Gain step", step)
  begin_drag(tab)
  var seen = List<Text>()
  for decibels in [2.47, 2.53, -6.2, -6.3, -0.2, 16.5] {
    point_at(tab, 160.0, decibels)
    seen.push(gains(tab))
    expect filter_level(tab, ".combined", 160.0) == gains(tab).to_float()
  }

  tab.pointer_up()
  expect seen.join(" ") == landings and gains(tab) == "15.0"
}

test "a double click's gain goes to the nearest step, and halfway goes toward zero" {
  tab = open_tab("/")
  (step, plateau, gain) =
    each(("1 dB", "77.53", "-3.0"), ("1 dB", "77.5", "-2.0"), ("0.5 dB", "72.75", "2.0"))
  load(tab, "20 75\n100 75\n140 {plateau}\n280 {plateau}\n400 75\n20000 75")
  tab.type("Gain step", step)
  tab.point_at(css("#graph"), x_of(tab, 200.0), 60.0)
  tab.double_click(css("#graph"))
  expect gains(tab) == gain
}
