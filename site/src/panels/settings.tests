import test_tabs { css, open_tab }
import ../screen { add_peak }

test "the settings that are shown, copied and downloaded are those in the list" with test_tabs {
  tab = open_tab("/")
  add_peak(tab, "640", "3.5", "2")
  expect tab.has_text(css("#settings"), "Overall volume: -3.5 dB")
  tab.click("Equalizer APO")
  expected = "Preamp: -3.5 dB\nFilter 1: ON PK Fc 640.0 Hz Gain 3.5 dB Q 2.00\n"
  tab.click("Download")
  expect tab.downloads().map(file => (file.name, file.text())) == [("config.txt", expected)]
  tab.click("Copy code")
  expect tab.copied() == expected
}
