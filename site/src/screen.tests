// Helpers for the page tests, which read the graph as a person does, against its axes' numbers.
import test_tabs { BrowserTab, css }

pub fn number(tab: BrowserTab, target: Str, attribute: Str) -> F64 {
  tab.attribute(target, attribute)?.to_float() else panic("{target} has no {attribute}")
}

pub fn x_of(tab: BrowserTab, hertz: F64) -> F64 {
  at_100 = number(tab, css("text.frequency", text: "100"), "x")
  at_1000 = number(tab, css("text.frequency", text: "1k"), "x")
  at_100 + (at_1000 - at_100) * (hertz / 100.0).log10()
}

fn drawn_level(tab: BrowserTab, lane: Str, base: Int, line: Str, hertz: F64) -> F64 {
  x = x_of(tab, hertz)
  points = tab.attribute(css("{lane} {line}"), "points") else panic("{line} isn't drawn")
  corners =
    points.words().list().map(it => it.split(',').list().filter_map(part => part.to_float()))
  nearest = corners.min_by(corner => (corner[0] - x).abs()) else panic("{line} is empty")
  low = number(tab, css("{lane} .level", text: "{base}"), "y")
  high = number(tab, css("{lane} .level", text: "{base + 5}"), "y")
  (F64(base) + 5.0 * (nearest[1] - low) / (high - low)).round_to(1)
}

// The decibels at which a line of the upper lane is drawn.
pub fn speaker_level(tab: BrowserTab, line: Str, hertz: F64) -> F64 {
  drawn_level(tab, ".speaker-lane", 70, line, hertz)
}
