import json
import test_tabs { css, open_tab, wait }
import ./rules/grid { Span }
import ./rules/helpers { measure }
import ./rules/measurement { Scatter }
import ./rules/seats { Seats }
import ./rules/tables { boom }
import ./rules/target { Target }
import ./screen { add_peak, figure, point_at, settings }

with test_tabs

test "a whole drag is one step to undo, and a click on a dot is none" {
  tab = open_tab("/")
  expect tab.is_disabled("Undo")
  tab.click("Add a peak")
  point_at(tab, 1000.0, 0.0)
  tab.pointer_down()
  point_at(tab, 500.0, 2.0)
  point_at(tab, 200.0, 5.0)
  tab.pointer_up()
  tab.click("Filter 1")
  tab.click("Undo")
  expect settings(tab, 1) == "1000.0 0.0 1.41"
  tab.click("Redo")
  expect settings(tab, 1) == "200.0 5.0 1.41" and tab.is_disabled("Redo")
}

test "a burst of keys is one step, even if it's undone at once" {
  tab = open_tab("/")
  tab.click("Add a peak")
  for _ in 0..3 { tab.press_in("Filter 1", "up") }
  wait(each(0s, 1s))
  tab.press("ctrl+z")
  expect settings(tab, 1) == "1000.0 0.0 1.41"
  tab.press("ctrl+shift+z")
  expect settings(tab, 1) == "1000.0 0.3 1.41"
}

test "the filters are still there after a reload" {
  tab = open_tab("/")
  add_peak(tab, "57.5", "-9", "4")
  tab.click("Filter 1 on")
  tab.reload()
  expect settings(tab, 1) == "57.5 -9.0 4.00" and not tab.is_checked("Filter 1 on")
}

test "another tab's change shows here, and can't be undone from here" {
  tab = open_tab("/")
  tab.click("Add a peak")
  open_tab("/").click("Delete all")
  expect figure(tab, "used") == "0 of 8" and tab.is_disabled("Undo")
}

test "a saved project with too many filters isn't loaded" {
  tab = open_tab("/")
  for _ in 0..2 { tab.click("Add a peak") }
  text = tab.stored(:local, "project") else panic("nothing was saved")
  tab.store(:local, "project", text.replace(`"capacity":8`, `"capacity":1`))
  tab.reload()
  expect figure(tab, "used") == "0 of 8"
}

const unreadable_notice = "Your saved work couldn't be opened, so this is the example. Your next change will replace the saved work."

test "saved work that can't be read gets a notice, which stays until there's a change" {
  tab = open_tab("/")
  expect not tab.is_visible(unreadable_notice)
  tab.click("Add a peak")
  text = tab.stored(:local, "project") else panic("nothing was saved")
  tab.store(:local, "project", text[..text.size - 20], is_heard: false)
  for _ in 0..2 {
    tab.reload()
    expect tab.is_visible(unreadable_notice) and figure(tab, "used") == "0 of 8"
    expect tab.has_text(css(".graph h2"), "Example")
  }

  tab.click("Add a peak")
  expect not tab.is_visible(unreadable_notice)
  tab.reload()
  expect not tab.is_visible(unreadable_notice) and figure(tab, "used") == "1 of 8"
}

fn reload_with(tab: test_tabs.BrowserTab, saved: Str) {
  tab.store(:local, "project", saved, is_heard: false)
  tab.reload()
}

// This is how the page wrote a project before it had seats.
fn saved_before_seats(table: Measurement) -> Text {
  [
    `{"measurement":`,
    `{"name":"Den","levels":[` + table.levels.map(it => "{it}").join(",") + `],`,
    `"span":{"first":0,"last":478},"extent":{"lowest":20,"highest":20000}},`,
    `"smoothing":"sixth","target":{"bass":3.0,"tilt":-0.4,"offset":1.0},`,
    `"bank":{"filters":[{"shape":"peak","hertz":60.0,"gain":-6.0,"q":2.00,"is_on":false}],`,
    `"capacity":3,"rate":"khz_96"},"range":{"first":10,"last":400},`,
    `"dip_width":"half","max_boost":4.5}`,
  ].join("")
}

test "a project that was saved before there were seats opens as one, with nothing lost" {
  (tab, table) = (open_tab("/"), measure(boom))
  reload_with(tab, saved_before_seats(table))
  expect tab.texts(css(".graph h2")) == ["Den"] and not tab.is_visible(unreadable_notice)
  tab.click("Filter 1 on")
  filters = Bank(3, rate: :khz_96).plus(Filter { hertz: 60.0, gain: -6.0, q: 2.0 })
  expect json.decode<Project>(tab.stored(:local, "project") else "") == Project {
    seats: Seats(Measurement { ..table, name: "Den", scatter: Scatter {} }),
    smoothing: :sixth,
    target: Target { bass: 3.0, tilt: -0.4, offset: 1.0 },
    bank: filters else panic("it has room"),
    range: Span { first: 10, last: 400 },
    dip_width: :half,
    max_boost: 4.5,
  }
}

// This is how the page wrote a project before it had a gain step.
fn saved_before_steps() -> Text {
  [
    `{"stet_version":2,"seats":` + json.encode(Seats(measure(boom))) + `,`,
    `"smoothing":"off","target":{"bass":0.0,"tilt":0.0,"offset":0.0},`,
    `"bank":{"filters":[{"shape":"peak","hertz":60.0,"gain":-6.3,"q":2.00,"is_on":true}],`,
    `"capacity":8,"rate":"khz_48"},"range":{"first":0,"last":463},`,
    `"dip_width":"third","max_boost":6.0}`,
  ].join("")
}

test "a project that was saved before there were gain steps opens in tenths" {
  tab = open_tab("/")
  reload_with(tab, saved_before_steps())
  expect settings(tab, 1) == "60.0 -6.3 2.00" and tab.value("Gain step") == "tenth"
  expect figure(tab, "error") == "1.06 dB"
}

test "a saved project with a gain that's between its steps isn't loaded" {
  tab = open_tab("/")
  reload_with(tab, saved_before_steps().replace(`"capacity":8`, `"capacity":8,"step":"half"`))
  expect tab.is_visible(unreadable_notice) and figure(tab, "used") == "0 of 8"
}

test "however the saved work is damaged, the page says so and leaves it alone" {
  set_time_limit(120s)
  (tab, sound) = (open_tab("/"), json.encode(Project()))
  texts: List<Text> = [
    "",
    "null",
    "\{}",
    sound + "x",
    sound.replace(`"capacity":8`, `"capacity":0`),
    sound.replace(`"is_on":true`, `"is_on":false`),
  ]
  for damaged in texts {
    reload_with(tab, damaged)
    expect tab.is_visible(unreadable_notice)
    for button in ["Paste a table", "Cancel", "With filters", "Flat"] { tab.click(button) }
    tab.hide()
    tab.show()
    wait(1s)
    expect tab.is_visible(unreadable_notice) and tab.stored(:local, "project") == damaged
  }
}

test "any change takes the notice away, even one that's undone or can't be saved" {
  set_time_limit(120s)
  tab = open_tab("/")
  reload_with(tab, "\{")
  expect tab.is_visible(unreadable_notice)
  tab.set_storage_full(each(false, true))
  if each(false, true) { tab.type("Most boost", "2") } else { tab.click("Add this filter") }
  wait(1s)
  expect not tab.is_visible(unreadable_notice)
  tab.click("Undo")
  expect not tab.is_visible(unreadable_notice)
}

test "the page still works when nothing can be saved" {
  tab = open_tab("/")
  tab.set_storage_full(true)
  for _ in 0..2 { tab.click("Add a peak") }
  expect figure(tab, "used") == "2 of 8"
}

test "a burst of keys is kept, even if the page is reloaded at once" {
  tab = open_tab("/")
  tab.click("Add a peak")
  for _ in 0..5 { tab.press_in("Filter 1", "shift+up") }
  tab.reload()
  expect settings(tab, 1) == "1000.0 5.0 1.41"
}

type Adjustment = wheel | slider(label: Literal, to: Literal)

test "whatever was being adjusted, the page comes back as it was left" {
  set_time_limit(120s)
  tab = open_tab("/")
  tab.click("Add this filter")
  before = adjusted(tab)
  match each(
    Adjustment.wheel,
    Adjustment.slider("Most boost", "2"),
    Adjustment.slider("Lowest frequency", "100"),
    Adjustment.slider("Tilt", "-1"),
  ) {
    :wheel => tab.scroll_by("Filter 1", 0.0, 100.0)
    :slider(label, to) => tab.type(label, to)
  }

  left = adjusted(tab)
  tab.reload()
  expect adjusted(tab) == left and left != before
}

fn adjusted(tab: test_tabs.BrowserTab) -> List<Text> {
  tab.texts(css(".amount")) + [settings(tab, 1)]
}

test "a tab saves as it's hidden, since a phone may then end it without warning" {
  tab = open_tab("/")
  tab.type("Most boost", "2")
  tab.hide()
  expect tab.stored(:local, "project") is not none
}
