import test_tabs { BrowserTab, css, open_tab }
import ../rules/tables { boom, flat_table, notched_dip, quiet_boom, slight_boom, wide_dip }
import ../screen { add_peak, figure, filter_level, is_hatched, load_seats, offer_table, title }

with test_tabs

fn names(tab: BrowserTab) -> List<Text> { tab.texts(css(".seat strong")) }

fn errors(tab: BrowserTab) -> List<Text> { tab.texts(css(".seat small")) }

fn marked(tab: BrowserTab) -> List<Text> { tab.texts(css(".seat:has(.badge) strong")) }

fn add_the_cut(tab: BrowserTab) { add_peak(tab, "60", "-6.0", "2.00") }

test "each seat shows its error with the filters and without, and is marked if that's worse" {
  set_time_limit(120s)
  tab = open_tab("/")
  expect not tab.is_visible("Seats")
  load_seats(tab, [("Boom", boom), ("Quiet", quiet_boom)])
  expect tab.is_visible("Seats")
    and names(tab) == ["Boom", "Quiet"]
    and figure(tab, "error") == "1.81 dB"
  expect errors(tab) == ["2.41 dB, from 2.41", "1.21 dB, from 1.21"] and marked(tab).is_empty()
  add_the_cut(tab)
  expect figure(tab, "error") == "0.60 dB"
  expect errors(tab) == ["1.12 dB, from 2.41", "0.45 dB, from 1.21"] and marked(tab).is_empty()
  tab.type("Smoothing", "1/3 octave")
  tab.click("Warm")
  expect tab.texts(css("#error dd")) == ["2.69 dB RMS, from 2.20 dB unfiltered"]
  expect errors(tab) == ["2.55 dB, from 2.38", "2.90 dB, from 2.14"]
    and marked(tab) == ["Boom", "Quiet"]
}

// Every curve, figure and suggestion.
fn results(tab: BrowserTab) -> List<Text?> {
  lines = [".measured", ".target", ".corrected", ".combined", ".speaker-lane .suggested"]
  lines.map(line => tab.attribute(css(line), "points"))
    + [title(tab), tab.texts(css(".figures dd")).join(" "), tab.texts(css("#advice")).join("")]
}

test "a seat that's off is saved, counts for nothing, and comes back off after it's deleted" {
  set_time_limit(120s)
  tab = open_tab("/")
  load_seats(tab, [("Boom", boom), ("Quiet", quiet_boom)])
  add_the_cut(tab)
  with_it = results(tab)
  tab.click("Quiet on")
  switched_off = results(tab)
  tab.reload()
  expect results(tab) == switched_off and switched_off != with_it and title(tab) == "Boom"
  expect tab.texts(css("#error dd")) == ["1.12 dB RMS, from 2.41 dB unfiltered"]
  expect errors(tab) == ["1.12 dB, from 2.41", "Switched off"]
  expect tab.is_disabled("Boom on") and tab.is_disabled("Delete Boom")
  tab.click("Delete Quiet")
  expect names(tab) == ["Boom"] and results(tab) == switched_off
  tab.click("Undo")
  expect names(tab) == ["Boom", "Quiet"] and not tab.is_checked("Quiet on")
  tab.click("Quiet on")
  expect results(tab) == with_it and tab.is_enabled("Delete Boom")
  tab.click("Undo")
  expect results(tab) == switched_off
}

test "the seats after one that's off still show their own errors" {
  tab = open_tab("/")
  load_seats(tab, [("Quiet", quiet_boom), ("Boom", boom), ("Slight", slight_boom)])
  tab.click("Quiet on")
  expect errors(tab) == ["Switched off", "2.41 dB, from 2.41", "0.40 dB, from 0.40"]
  expect tab.texts(css("#advice strong"))[0].starts_with("Cut ")
  tab.click("Add all that help")
  expect figure(tab, "error") <= "0.90 dB" and errors(tab)[2] <= "0.40 dB, from 0.40"
  expect marked(tab).is_empty()
}

test "one seat's null is hatched and warned of, until that seat is switched off" {
  set_time_limit(120s)
  tab = open_tab("/")
  load_seats(tab, [("Dip", wide_dip), ("Notch", notched_dip)])
  expect is_hatched(tab, 200.0) and tab.is_disabled("Add all that help")
  add_peak(tab, "200", "4.0", "1.41")
  expect tab.texts(css("#boost-warning p"))
    == ["Your filters boost the narrow dip at 199 Hz by 4.0 dB."]
  tab.click("Notch on")
  expect not is_hatched(tab, 200.0) and tab.count(css("#boost-warning p")) == 0
  tab.click("Delete all")
  tab.click("Add all that help")
  expect 4.0 <= filter_level(tab, ".combined", 200.0) <= 6.0
}

test "the page names a seat that stands in the way, but doesn't block the owner's own filter" {
  set_time_limit(120s)
  tab = open_tab("/")
  load_seats(tab, [("Boom", boom), ("Even", flat_table)])
  expect tab.is_disabled("Add this filter")
    and tab.texts(css("#advice p")) == [
      "A filter would help the average, but it would leave “Even” worse off than with no filters.",
    ]
  tab.click("Even on")
  expect tab.texts(css("#advice strong")) == ["Cut 12.2 dB at 60 Hz"]
  tab.click("Even on")
  add_the_cut(tab)
  expect errors(tab)[1] == "1.44 dB, from 0.00" and marked(tab) == ["Even"]
}

test "unnamed seats are numbered, a ninth is refused, and a new measurement replaces them all" {
  set_time_limit(120s)
  tab = open_tab("/")
  load_seats(tab, [("Boom", boom)])
  for _ in 0..7 {
    offer_table(tab, boom)
    tab.click("Add as another seat")
  }

  eight = ["Boom"] + List.filled_by(7, index => "Seat {index + 2}")
  expect names(tab) == eight and figure(tab, "error") == "2.41 dB"
  offer_table(tab, quiet_boom, name: "Quiet")
  expect tab.is_disabled("Add as another seat")
    and tab.has_text(css("#seat-refusal"), "eight seats")
  tab.click("Use as measurement")
  expect names(tab) == ["Quiet"] and figure(tab, "error") == "1.21 dB"
  tab.click("Undo")
  expect names(tab) == eight and title(tab) == "Average of 8 seats"
}

test "the list works by keyboard, and a double click deletes one seat" {
  set_time_limit(120s)
  tab = open_tab("/")
  load_seats(tab, [
    ("Boom", boom),
    ("Quiet", quiet_boom),
    ("Slight", slight_boom),
    ("Even", flat_table),
  ])
  tab.press_in("Boom on", "space")
  expect title(tab) == "Average of 3 seats" and tab.is_focused("Boom on")
  tab.press("tab")
  for _ in 0..2 { tab.press("enter") }
  expect names(tab) == ["Quiet", "Slight", "Even"]
  tab.press("tab")
  expect tab.is_focused("Quiet on")
  tab.double_click("Delete Quiet")
  expect names(tab) == ["Slight", "Even"]
}

test "the list and the dialog fit a phone, even with a long name" {
  set_time_limit(120s)
  tab = open_tab("/")
  tab.resize(340, 700)
  load_seats(tab, [("Boom", boom)])
  offer_table(tab, flat_table, name: "measurement_of_the_left_end_of_the_sofa_2027_01_08.txt")
  expect not tab.overflows_horizontally(css("dialog"))
  tab.click("Add as another seat")
  expect tab.has_text(css("#advice"), "sofa") and not tab.overflows_horizontally(css("#advice"))
  add_the_cut(tab)
  expect marked(tab).size == 1 and not tab.overflows_horizontally(css("html"))
  tab.click("Boom on")
  expect title(tab).starts_with("measurement_") and not tab.overflows_horizontally(css("html"))
}
