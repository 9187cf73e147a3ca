import test_tabs { css, open_tab }
import ./rules/helpers { rows_of }
import ./rules/tables { boom, quiet_boom }
import ./screen { figure, load, load_seats, number, speaker_level, x_of }

with test_tabs

test "the page opens on a booming example, with its two nulls marked" {
  tab = open_tab("/")
  expect speaker_level(tab, ".target", 57.0).is_near(76.0, 0.5)
  expect speaker_level(tab, ".measured", 57.0).is_near(88.0, 0.5)
  expect speaker_level(tab, ".corrected", 57.0) == speaker_level(tab, ".measured", 57.0)
  expect tab.count(css(".narrow-dip")) == 2
  first_dip = css("pattern + .narrow-dip")
  expect 0.0 < x_of(tab, 84.0) - number(tab, first_dip, "x") < number(tab, first_dip, "width")
}

fn error_and_advice(tab: test_tabs.BrowserTab) -> Text {
  "{figure(tab, "error")}, {tab.texts(css("#advice strong"))[0]}"
}

test "the first correction in README.md runs as it's shown" {
  set_time_limit(120s)
  tab = open_tab("/")
  load(tab, rows_of([
    "Hz     dB / 20     75 / 40     75 / 60     87 / 90     75",
    "500    75 / 1000   71 / 2000   75 / 20000  75",
  ]))
  expect error_and_advice(tab) == "2.63 dB, Cut 12.3 dB at 60 Hz"
  tab.click("Add this filter")
  expect error_and_advice(tab) == "1.20 dB, Boost 4.0 dB at 999 Hz"
  tab.click("Add this filter")
  expect figure(tab, "error") == "0.61 dB"
  tab.click("Get settings")
  tab.click("Copy code")
  expect tab.copied() == rows_of([
    "Overall volume: -4.0 dB",
    "1.  Peak          60.0 Hz -12.3 dB Q 3.93",
    "2.  Peak         999.0 Hz   4.0 dB Q 1.93",
  ])
}

// One seat is at 75 dB and the other at 65, so each is drawn 5 dB from where it was measured.
test "each seat that's on is drawn behind the average, at the average's level" {
  tab = open_tab("/")
  load_seats(tab, [("Boom", boom), ("Quiet", quiet_boom)])
  lines = [".seat-curve:first-child", ".seat-curve:last-child", ".measured"]
  expect lines.map(line => speaker_level(tab, line, 60.0)) == [82.0, 76.0, 79.0]
  expect lines.map(line => speaker_level(tab, line, 1000.0)) == [70.0, 70.0, 70.0]
  expect tab.count(css(".seat-curve")) == 2 and tab.is_visible("Each seat")
  tab.click("Quiet on")
  expect tab.count(css(".seat-curve")) == 0 and not tab.is_visible("Each seat")
}

test "the page fits a phone, a tablet and a small laptop" {
  tab = open_tab("/")
  tab.resize(each(340, 768, 1100), 800)
  tab.click("Add this filter")
  expect not tab.overflows_horizontally(css("html"))
}

test "Tab and Shift+Tab move on from each control of the page and its dialog" {
  set_time_limit(120s)
  tab = open_tab("/")
  (opener, first, last) =
    each(("Add a peak", "Get settings", "Pink noise"), ("Paste a table", "Table", "Cancel"))
  tab.click(opener)
  tab.focus(first)
  for (key, goal) in [("tab", last), ("shift+tab", first)] {
    for _ in 0..60 {
      if tab.is_focused(goal) { break }
      tab.press(key)
    }

    expect tab.is_focused(goal)
  }
}

test "random use never breaks the page" {
  set_time_limit(180s)
  open_tab("/").run_random_steps(60)
}
