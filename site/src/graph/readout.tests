import test_tabs { css, open_tab }
import ../screen { add_peak, load, point_at }

test "the graph gives the numbers under the pointer, where there's a measurement" with test_tabs {
  tab = open_tab("/")
  load(tab, "20 70\n40 70\n80 82\n160 70\n5120 70")
  add_peak(tab, "80", "-9", "2")
  expect tab.texts(css("#selection")) == ["Cut 9.0 dB at 80 Hz, Q 2.00"]
  point_at(tab, 80.0, 10.0)
  expect tab.texts(css("#cursor")) == ["80 Hz: 82.0 → 73.0 dB, error +3.0 dB"]
  point_at(tab, 9000.0, 10.0)
  expect tab.count(css("#cursor")) == 0
}

test "the arrow keys give the same numbers, at every measured point" with test_tabs {
  set_time_limit(120s)
  tab = open_tab("/")
  load(tab, "80 82\n95 70")
  var pointed = List<Text>()
  for step in 0..=12 {
    point_at(tab, 80.0 * (F64(step) / 48.0).exp2(), 10.0)
    pointed += tab.texts(css("#cursor"))
  }

  tab.focus("Get settings")
  tab.press("tab")
  for (key, step) in [("shift+left", 2), ("shift+left", 0)]
      + List.filled_by(13, i => ("right", min(i + 1, 12))) {
    tab.press(key)
    expect tab.texts(css("#cursor")) == [pointed[step]]
  }
}
