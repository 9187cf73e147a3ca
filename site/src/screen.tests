// Helpers for the page tests, which read the graph as a person does, against its axes' numbers.
import test_tabs { BrowserTab, css }

pub fn number(tab: BrowserTab, target: Str, attribute: Str) -> F64 {
  tab.attribute(target, attribute)?.to_float() else panic("{target} has no {attribute}")
}

pub fn x_of(tab: BrowserTab, hertz: F64) -> F64 {
  at_100 = number(tab, css("text.frequency", text: "100"), "x")
  at_1000 = number(tab, css("text.frequency", text: "1k"), "x")
  at_100 + (at_1000 - at_100) * (hertz / 100.0).log10()
}

fn drawn_level(tab: BrowserTab, lane: Str, base: Int, line: Str, hertz: F64) -> F64 {
  x = x_of(tab, hertz)
  points = tab.attribute(css("{lane} {line}"), "points") else panic("{line} isn't drawn")
  corners =
    points.words().list().map(it => it.split(',').list().filter_map(part => part.to_float()))
  nearest = corners.min_by(corner => (corner[0] - x).abs()) else panic("{line} is empty")
  low = number(tab, css("{lane} .level", text: "{base}"), "y")
  high = number(tab, css("{lane} .level", text: "{base + 5}"), "y")
  (F64(base) + 5.0 * (nearest[1] - low) / (high - low)).round_to(1)
}

// The decibels at which a line of the upper lane is drawn.
pub fn speaker_level(tab: BrowserTab, line: Str, hertz: F64) -> F64 {
  drawn_level(tab, ".speaker-lane", 70, line, hertz)
}

pub fn filter_level(tab: BrowserTab, line: Str, hertz: F64) -> F64 {
  drawn_level(tab, ".filter-lane", 0, line, hertz)
}

pub fn is_hatched(tab: BrowserTab, hertz: F64) -> Bool {
  x = x_of(tab, hertz)
  for index in 1..=tab.count(css(".narrow-dip")) {
    strip = css(".narrow-dip:nth-of-type({index})")
    if 0.0 < x - number(tab, strip, "x") < number(tab, strip, "width") { return true }
  }

  false
}

// One of the figures above the graph, such as "cut".
pub fn figure(tab: BrowserTab, id: Str) -> Text { tab.texts(css("#{id} strong")).join("") }

pub fn enter(tab: BrowserTab, field: Str, text: Str) {
  tab.type(field, text)
  tab.press("enter")
}

pub fn add_peak(tab: BrowserTab, hertz: Str, gain: Str, q: Str) {
  tab.click("Add a peak")
  name = "Filter {tab.count(css("#filters .switch"))}"
  enter(tab, "{name} frequency", hertz)
  enter(tab, "{name} gain", gain)
  enter(tab, "{name} Q", q)
}

// A filter's frequency, gain and Q, as its row has them.
pub fn settings(tab: BrowserTab, filter: Int) -> Text {
  ["frequency", "gain", "Q"].map(field => tab.value("Filter {filter} {field}")).join(" ")
}

// Every gain in the list, as its field has it.
pub fn gains(tab: BrowserTab) -> Text {
  List
    .filled_by(tab.count(css("#filters .switch")), index => tab.value("Filter {index + 1} gain"))
    .join(" ")
}

pub fn y_of_gain(tab: BrowserTab, decibels: F64) -> F64 {
  at_0 = number(tab, css(".filter-lane .level", text: "0"), "y")
  at_5 = number(tab, css(".filter-lane .level", text: "5"), "y")
  at_0 + (at_5 - at_0) * decibels / 5.0
}

// Moves the pointer to a place in the filters' lane.
pub fn point_at(tab: BrowserTab, hertz: F64, decibels: F64) {
  tab.point_at(css("#graph"), x_of(tab, hertz), y_of_gain(tab, decibels))
}

pub fn load(tab: BrowserTab, table: Str) {
  tab.click("Paste a table")
  tab.paste("Table", table)
  tab.click("Use as measurement")
}

pub fn load_target(tab: BrowserTab, table: Str) {
  tab.paste(css("h1"), table)
  tab.click("Use as target")
}

// Opens the dialog on a table.
pub fn offer_table(tab: BrowserTab, table: Str, name: Str = "") {
  tab.paste(css("h1"), table)
  if not name.is_empty() { tab.type("Name", name) }
}

// Takes each seat's name and table. The first is used as the measurement, and the rest are added.
pub fn load_seats(tab: BrowserTab, seats: [(Str, Str)]) {
  for index, (name, table) in seats {
    offer_table(tab, table, name: name)
    tab.click(if index == 0 { "Use as measurement" } else { "Add as another seat" })
  }
}

pub fn title(tab: BrowserTab) -> Text { tab.texts(css(".graph h2")).join("") }
