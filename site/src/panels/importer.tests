import test_tabs { css, open_tab, wait }
import ../rules/helpers { rows_of }
import ../rules/tables { bass_only, boom, quiet_boom }
import ../screen { add_peak, figure, load, load_seats, offer_table, settings, speaker_level, title }

with test_tabs

const boomy = "20 70\n40 70\n80 82\n160 70\n5120 70"

// The boom is a triangle 12 dB high and 96 points wide, among 385 points. The sum of its squares is
// 4609, so the error is the root of 4609 / 385.
test "a pasted table is drawn and scored" {
  tab = open_tab("/")
  load(tab, boomy)
  expect [40.0, 56.6, 80.0].map(hertz => speaker_level(tab, ".measured", hertz))
    == [70.0, 76.0, 82.0]
  expect speaker_level(tab, ".target", 80.0) == 70.0
  expect tab.texts(css("#miss dd")) == ["+12.0 dB at 80 Hz"] and figure(tab, "error") == "3.46 dB"
  tab.click("Add this filter")
  expect tab.texts(css("#error small")) == ["RMS, from 3.46 dB unfiltered"]
}

test "the error is shaded on the side of the target that it's on" {
  tab = open_tab("/")
  load(tab, boomy + "\n10240 64")
  expect (speaker_level(tab, ".too-loud", 80.0), speaker_level(tab, ".too-quiet", 80.0))
    == (82.0, 70.0)
  expect (speaker_level(tab, ".too-loud", 10240.0), speaker_level(tab, ".too-quiet", 10240.0))
    == (70.0, 64.0)
}

test "the dialog says what's wrong with a table, and Cancel changes nothing" {
  tab = open_tab("/")
  tab.click("Paste a table")
  tab.type("Table", "hello")
  expect tab.has_text(css("#summary"), "No rows were found.")
    and tab.is_disabled("Use as measurement")
  tab.type("Table", "40 70\n5x 70\n80 70")
  expect tab.texts(css("#summary p")) == [
    "Read 2 rows, covering 40 Hz to 80 Hz.",
    "Skipped 1 line that couldn't be read, starting at line 2.",
  ]
  tab.click("Cancel")
  expect tab.is_disabled("Undo")
}

test "the dialog names the first row whose columns differ, and the table can be used" {
  set_time_limit(120s)
  tab = open_tab("/")
  tab.click("Paste a table")
  for (table, line) in [
    ("20 61 / 63 84 / 500 77 / 1 000 72 / 2 000 74", 4),
    ("48000 Hz 24 bit / 20 75 / 63 84 / 500 75 / 10000 75", 1),
    ("100\t75\t10 / \t80\t-170 / 500\t75\t5 / 20000\t75\t0", 2),
  ] {
    tab.type("Table", rows_of([table]))
    expect tab.texts(css("#summary .warning")) == [
      "Line {line} has a different number of columns from other rows, so check how the table was read.",
    ]
    expect tab.is_enabled("Use as measurement") and tab.is_enabled("Use as target")
  }

  for table in [
    "Freq SPL Phase / 20 70 -45 / 63 84 10 / 1000 75 0",
    "20 Hz 61 dB / 63 84 / 1 kHz 75 dB",
  ] {
    tab.type("Table", rows_of([table]))
    expect tab.has_text(css("#summary"), "Read 3 rows") and tab.count(css("#summary .warning")) == 0
  }
}

test "a CSV table is read whole, with no warning, when only some of its cells are quoted" {
  tab = open_tab("/")
  (table, summary, error) = each(
    (
      `20,75,"12,5" / 40,75,"10,1" / 60,87,"-3,5" / 90,75,"8,2" / 20000,75,"0,4"`,
      "Read 5 rows, covering 20 Hz to 19.9 kHz.",
      "2.41 dB",
    ),
    (
      `Hz,Left,Right / 20,75,74 / 60,87,85 / 500,75,74 / "1,000",72,73 / "4,000",80,81 / "16,000",70,71`,
      "Read 6 rows, covering 20 Hz to 16 kHz.",
      "4.26 dB",
    ),
  )
  tab.paste(css("h1"), rows_of([table]))
  expect tab.texts(css("#summary p")) == [summary]
  tab.click("Use as measurement")
  expect figure(tab, "error") == error
  if table.starts_with("20") {
    expect tab.texts(css("#advice strong")) == ["Cut 12.2 dB at 60 Hz"]
  }
}

test "one decimal comma makes a point mark thousands in the whole table, with no warning" {
  tab = open_tab("/")
  (loudness, top) = each(("87", "501 Hz"), ("87,0", "16 kHz"))
  tab.paste(
    css("h1"),
    rows_of(["20;75 / 60;{loudness} / 500;75 / 1.000;70 / 4.000;80 / 16.000;70"]),
  )
  expect tab.texts(css("#summary p")) == ["Read 6 rows, covering 20 Hz to {top}."]
}

test "a table that's pasted on the page opens the dialog, and other text doesn't" {
  tab = open_tab("/")
  tab.paste(css("h1"), "1000")
  expect tab.count(css("dialog")) == 0
  tab.paste(css("h1"), boomy)
  expect tab.count(css("dialog")) == 1 and tab.value("Table") == boomy
}

test "a new measurement keeps the filters only if asked to" {
  tab = open_tab("/")
  tab.click("Add a peak")
  tab.paste(css("h1"), boomy)
  tab.click("Keep my filters for the new measurement")
  tab.click("Use as measurement")
  expect figure(tab, "used") == "1 of 8"
  load(tab, boomy)
  expect figure(tab, "used") == "0 of 8"
}

test "a table can be the target" {
  tab = open_tab("/")
  load(tab, "20 70\n20k 70")
  tab.paste(css("h1"), "20 6\n80 0\n20k 0")
  tab.type("Name", "House curve")
  tab.click("Use as target")
  expect speaker_level(tab, ".target", 40.0) == 73.0
    and speaker_level(tab, ".measured", 40.0) == 70.0
  expect tab.is_visible("The target is built on “House curve”.")
}

test "a dropped file is read and named, unless it isn't text" {
  tab = open_tab("/")
  tab.add_file("left.mdat", "application/octet-stream", [0xac, 0xed, 0xff])
  tab.add_file("left.txt", "text/plain", boomy.bytes)
  tab.click("Paste a table")
  tab.drop_files("Table", ["left.mdat"])
  expect tab.is_visible("That file isn't plain text.")
  tab.drop_files("Table", ["left.txt"])
  tab.click("Use as measurement")
  expect tab.texts(css(".graph h2")) == ["left.txt"] and figure(tab, "error") == "3.46 dB"
}

test "a full export of 55,000 rows is read" {
  set_time_limit(180s)
  rows = List.filled_by(55_000, i => "{(F64(i) * 0.366).to_fixed(3)} {69 + i % 3}.000 -12.5")
  tab = open_tab("/")
  tab.add_file("full.txt", "text/plain", rows.join("\n").bytes)
  tab.click("Paste a table")
  tab.drop_files("Table", ["full.txt"])
  expect tab.has_text(css("#summary"), "Read 55,000 rows")
  tab.click("Use as measurement")
  expect speaker_level(tab, ".measured", 5000.0) == 70.0
}

test "a table can be used with the keyboard alone" {
  tab = open_tab("/")
  tab.paste(css("h1"), boomy)
  expect tab.is_focused("Table")
  for _ in 0..5 { tab.press("tab") }
  expect tab.is_focused("Use as measurement") and tab.value("Table") == boomy
  tab.press("enter")
  expect figure(tab, "error") == "3.46 dB"
}

type Slip = escape | click_outside | drop_bad_file | open_bad_file

test "a typed table outlasts any slip, and goes only when it's used or canceled" {
  set_time_limit(120s)
  tab = open_tab("/")
  tab.add_file("left.mdat", "application/octet-stream", [0xac, 0xed, 0xff])
  tab.click("Paste a table")
  tab.type("Table", boomy)
  tab.type("Name", "Left")
  for slip in Slip.all {
    match slip {
      :escape => {
        tab.press("escape")
        tab.click("Paste a table")
      }
      :click_outside => {
        tab.point_at(css("dialog"), -20.0, 20.0)
        tab.pointer_down()
        tab.pointer_up()
      }
      :drop_bad_file => tab.drop_files("Table", ["left.mdat"])
      :open_bad_file => tab.type(css("dialog input[type=file]"), "left.mdat")
    }

    expect (tab.value("Table"), tab.value("Name")) == (boomy, "Left")
    expect tab.is_visible("That file isn't plain text.")
      == (slip is :drop_bad_file | :open_bad_file)
  }

  tab.click(each("Cancel", "Use as target", "Use as measurement"))
  tab.click("Paste a table")
  expect (tab.value("Table"), tab.value("Name")) == ("", "") and tab.count(css("#summary p")) == 0
}

test "another seat is averaged in, and keeps the filters, target, limits and range" {
  set_time_limit(120s)
  tab = open_tab("/")
  load(tab, boom)
  add_peak(tab, "60", "-6", "2")
  for (slider, to) in [("Most boost", "3"), ("Level", "1"), ("Lowest frequency", "20")] {
    tab.type(slider, to)
  }

  wait(1s)
  chosen = tab.texts(css(".amount"))
  offer_table(tab, quiet_boom, name: "Quiet")
  tab.click("Add as another seat")
  expect title(tab) == "Average of 2 seats" and speaker_level(tab, ".measured", 1000.0) == 70.0
  expect tab.texts(css(".amount")) == chosen and settings(tab, 1) == "60 -6 2"
  tab.click("Undo")
  expect title(tab) == "Pasted table"
}

test "the example can't have another seat, even once it has filters" {
  tab = open_tab("/")
  tab.click("Add a peak")
  tab.reload()
  offer_table(tab, boom)
  expect tab.is_enabled("Use as measurement") and not tab.is_visible("Add as another seat")
}

test "a seat with under an octave in common is refused with the reason, and can still be used" {
  tab = open_tab("/")
  load_seats(tab, [("Boom", boom), ("Bass", bass_only)])
  expect figure(tab, "error") == "2.83 dB" and tab.texts(css("#range")) == ["20 Hz to 302 Hz"]
  offer_table(tab, "160 75\n20000 75")
  expect tab.is_disabled("Add as another seat") and tab.is_enabled("Use as measurement")
  expect tab.has_text(css("#seat-refusal"), "less than an octave in common")
  tab.type("Table", "150 75\n20000 75")
  expect tab.count(css("#seat-refusal")) == 0
  tab.click("Add as another seat")
  expect title(tab) == "Average of 3 seats"
}
