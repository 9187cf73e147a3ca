import test_tabs { css, open_tab }
import ../screen { add_peak, load, point_at }

test "the graph gives the numbers under the pointer, where there's a measurement" with test_tabs {
  tab = open_tab("/")
  load(tab, "20 70\n40 70\n80 82\n160 70\n5120 70")
  add_peak(tab, "80", "-9", "2")
  expect tab.texts(css("#selection")) == ["Cut 9.0 dB at 80 Hz, Q 2.00"]
  point_at(tab, 80.0, 10.0)
  expect tab.texts(css("#cursor")) == ["80 Hz: 82.0 → 73.0 dB, error +3.0 dB"]
  point_at(tab, 9000.0, 10.0)
  expect tab.count(css("#cursor")) == 0
}
