import test_tabs { css, open_tab, wait }
import ../rules/helpers { rows_of }
import ../rules/tables {
  begins_in_null, boom, ends_in_null, five_nulls, flanked_null, null_in_valley, same_null,
  treble_dip, wide_dip,
}
import ../screen { add_peak, figure, filter_level, gains, is_hatched, load, load_target, settings }

with test_tabs

test "the first suggestion cuts the worst boom, and adds the filter that it names" {
  tab = open_tab("/")
  expect tab.texts(css("#advice strong")) == ["Cut 12.8 dB at 57.2 Hz"]
  expect filter_level(tab, ".suggested", 57.2) == -12.8
  tab.click(each("Add this filter", css(".invitation .plus")))
  expect settings(tab, 1).starts_with("57.2 -12.8 ") and figure(tab, "used") == "1 of 8"
}

test "each suggestion gives the curve and the lower error that it promised" {
  tab = open_tab("/")
  while tab.is_enabled("Add this filter") {
    (before, promise) = (figure(tab, "error"), tab.texts(css("#advice p"))[0])
    preview = tab.attribute(css(".speaker-lane .suggested"), "points")
    tab.click("Add this filter")
    after = figure(tab, "error")
    expect after < before and promise.ends_with("from {before.replace(" dB", "")} down to {after}.")
    expect tab.attribute(css(".corrected"), "points") == preview
  }

  expect tab.is_visible("Nothing more to suggest") and figure(tab, "used") == "6 of 8"
}

test "adding all that help stops when the equipment is full" {
  tab = open_tab("/")
  for _ in 0..6 { tab.click("Add a peak") }
  tab.click("Add all that help")
  expect figure(tab, "used") == "8 of 8" and tab.is_visible("Your equipment is full")
  expect tab.is_disabled("Add this filter") and tab.count(css(".invitation")) == 0
}

test "adding all that help is the same as adding each, and is one step to undo" {
  tab = open_tab("/")
  tab.click("Add a peak")
  start = tab.stored(:local, "project")
  tab.click("Add all that help")
  all_at_once = tab.stored(:local, "project")
  tab.click("Undo")
  expect tab.stored(:local, "project") == start and all_at_once != start
  while tab.is_enabled("Add this filter") { tab.click("Add this filter") }
  expect tab.stored(:local, "project") == all_at_once
}

test "neither button piles boosts onto a null between two wide dips" {
  tab = open_tab("/")
  load(tab, flanked_null)
  expect tab.has_text(css("#advice strong"), "Boost")
  button = each("Add this filter", "Add all that help")
  while tab.is_enabled(button) { tab.click(button) }
  expect filter_level(tab, ".combined", 200.0) <= 0.1
}

test "a null at either end of the table is drawn hatched, and isn't boosted" {
  tab = open_tab("/")
  (table, null) = each((ends_in_null, 293.0), (begins_in_null, 200.0))
  load(tab, table)
  if tab.is_enabled("Add all that help") { tab.click("Add all that help") }
  expect is_hatched(tab, null) and filter_level(tab, ".combined", null) <= 0.1
}

test "a null that the target has too is hatched, spared and warned of" {
  tab = open_tab("/")
  load(tab, null_in_valley)
  load_target(tab, same_null)
  expect figure(tab, "error") == "1.86 dB" and is_hatched(tab, 200.0)
  if tab.is_enabled("Add all that help") { tab.click("Add all that help") }
  expect filter_level(tab, ".combined", 200.0) <= 0.1
  if tab.is_enabled("Delete all") { tab.click("Delete all") }
  add_peak(tab, "200", "5.0", "1.41")
  expect tab.texts(css("#boost-warning p"))
    == ["Your filters boost the narrow dip at 199 Hz by 5.0 dB."]
}

test "a null in the target alone holds no boost back, until a seat has it too" {
  tab = open_tab("/")
  load(tab, wide_dip)
  load_target(tab, same_null)
  expect tab.texts(css("#advice strong")) == ["Boost 5.3 dB at 154 Hz"]
  tab.paste(css("h1"), null_in_valley)
  tab.click("Add as another seat")
  expect is_hatched(tab, 200.0)
  if tab.is_enabled("Add all that help") { tab.click("Add all that help") }
  expect filter_level(tab, ".combined", 200.0) <= 0.1
}

test "a seat's null holds no boost back once that seat is switched off or deleted" {
  set_time_limit(120s)
  tab = open_tab("/")
  load(tab, wide_dip)
  tab.paste(css("h1"), null_in_valley)
  tab.click("Add as another seat")
  load_target(tab, same_null)
  expect is_hatched(tab, 200.0) and tab.is_visible("Nothing more to suggest")
  tab.click(each("Seat 2 on", "Delete Seat 2"))
  expect tab.count(css(".narrow-dip")) == 0
  expect tab.texts(css("#advice strong")) == ["Boost 5.3 dB at 154 Hz"]
}

fn valley_with_notch_at(decibels: Str) -> Text {
  rows_of([
    "20 75 / 100 75 / 140 70 / 194 70 / 200 {decibels} / 206 70 / 280 70 / 400 75 / 20000 75",
  ])
}

test "a notch rises with its valley if it's under 3 dB deep, and is otherwise hatched" {
  set_time_limit(120s)
  tab = open_tab("/")
  load(tab, valley_with_notch_at("67.2"))
  expect tab.count(css(".narrow-dip")) == 0
  tab.click("Add all that help")
  expect 5.0 <= filter_level(tab, ".combined", 200.0) <= 6.0
  load(tab, valley_with_notch_at("66.8"))
  expect is_hatched(tab, 200.0) and tab.is_visible("Nothing more to suggest")
}

test "a stale suggestion can't be taken while a filter is moving" {
  tab = open_tab("/")
  tab.click("Add a peak")
  tab.press_in("Filter 1", "shift+up")
  expect tab.is_disabled("Add this filter") and tab.count(css(".invitation")) == 0
  wait(1s)
  expect tab.is_enabled("Add this filter") and tab.count(css(".invitation")) == 1
}

test "a suggestion's marker isn't drawn under a filter's dot" {
  tab = open_tab("/")
  tab.click("Add this filter")
  tab.click("Filter 1 on")
  expect tab.is_enabled("Add this filter") and tab.count(css(".invitation")) == 0
}

// A flat table, with a null in each octave from 100 Hz up.
fn table_with(nulls: Int) -> Text {
  rows = List.filled_by(nulls, i => "{97 << i} 70\n{100 << i} 60\n{103 << i} 70\n")
  "20 70\n{rows.join("")}20k 70\n"
}

test "with nothing to suggest, the page says why" {
  tab = open_tab("/")
  (nulls, reason) = each(
    (0, "No other filter"),
    (1, "too narrow to boost"),
    (7, "Many narrow dips are in the way of any boost, and no cut was found that helps much."),
  )
  load(tab, table_with(nulls))
  expect tab.has_text(css("#advice"), reason) and tab.count(css(".narrow-dip")) == nulls
}

test "with no boost allowed, the page names that limit and not the hatched dips" {
  tab = open_tab("/")
  load(tab, five_nulls + treble_dip)
  tab.type("Most boost", "0")
  wait(1s)
  expect tab.is_visible("Nothing more to suggest")
  expect tab.texts(css("#advice p"))
    == ["“Most boost” is 0.0 dB, and no filter was found that helps much within that limit."]
  tab.type("Most boost", "6")
  expect not tab.has_text(css("#advice"), "hatched")
  wait(1s)
  expect tab.has_text(css("#advice strong"), "Boost")
}

test "when only a lower most boost took the suggestion away, the reason names it" {
  set_time_limit(120s)
  tab = open_tab("/")
  load(tab, table_with(each(0, 1, 7)) + "9000 70\n13500 66\n19500 70")
  tab.type("Smoothing", each("None", "1/12 octave"))
  expect tab.has_text(css("#advice strong"), "Boost")
  for limit in ["2.0", "1.5", "1.0", "0.9", "0.5", "0.1", "0.0"] {
    tab.type("Most boost", limit)
    wait(1s)
    if tab.is_disabled("Add this filter") {
      expect tab.has_text(css("#advice p"), "“Most boost” is {limit} dB")
    }
  }
}

test "under any smoothing, the reason for suggesting nothing doesn't bring up smoothing" {
  tab = open_tab("/")
  load(tab, table_with(each(0, 1, 7)))
  for smoothing in ["None", "1/12 octave", "1/6 octave", "1/3 octave"] {
    tab.type("Smoothing", smoothing)
    expect tab.is_visible("Nothing more to suggest")
    expect not tab.texts(css("#advice p"))[0].lower_ascii().contains("smooth")
  }
}

test "when the list has used up the most boost, the page names it and not the hatched dips" {
  set_time_limit(120s)
  tab = open_tab("/")
  load(tab, table_with(1) + "2000 70\n4000 58\n8000 70")
  add_peak(tab, "4000", each("5.5", "6", "7"), "1")
  if tab.is_enabled("Add all that help") { tab.click("Add all that help") }
  expect tab.has_text(css("#advice p"), "“Most boost” is 6.0 dB")
  tab.type("Most boost", "12")
  wait(1s)
  expect tab.has_text(css("#advice strong"), "Boost")
}

test "a suggestion in whole decibels adds just that gain, and gives the error that it promised" {
  tab = open_tab("/")
  load(tab, boom)
  tab.type("Gain step", "1 dB")
  (advice, promise) = (tab.texts(css("#advice strong"))[0], tab.texts(css("#advice p"))[0])
  tab.click("Add this filter")
  expect ["-11.0", "-12.0", "-13.0"].has(gains(tab))
    and advice.starts_with("Cut {gains(tab)[1..]} dB")
  expect promise.ends_with("down to {figure(tab, "error")}.") and figure(tab, "error") <= "0.65 dB"
}

test "in whole decibels, the most boost is named once its last whole step is used" {
  tab = open_tab("/")
  load(tab, table_with(1) + "2000 70\n4000 58\n8000 70")
  tab.type("Gain step", "1 dB")
  tab.type("Most boost", "1.9")
  wait(1s)
  tab.click("Add all that help")
  expect figure(tab, "cut") == "−1.0 dB"
    and tab.has_text(css("#advice p"), "“Most boost” is 1.9 dB")
}
