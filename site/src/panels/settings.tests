import test_tabs { css, open_tab }
import ../rules/tables { boom }
import ../screen { add_peak, load }

with test_tabs

test "the settings that are shown, copied and downloaded are those in the list" {
  tab = open_tab("/")
  add_peak(tab, "640", "3.5", "2")
  expect tab.has_text(css("#settings"), "Overall volume: -3.5 dB")
  tab.click("Equalizer APO")
  expected = "Preamp: -3.5 dB\nFilter 1: ON PK Fc 640.0 Hz Gain 3.5 dB Q 2.00\n"
  tab.click("Download")
  expect tab.downloads().map(file => (file.name, file.text())) == [("config.txt", expected)]
  tab.click("Copy code")
  expect tab.copied() == expected
}

test "the spreadsheet has the filters that are on, numbered afresh and in the equipment's steps" {
  set_time_limit(120s)
  tab = open_tab("/")
  load(tab, boom)
  add_peak(tab, "60", "-6.3", "2.00")
  add_peak(tab, "500", "5.0", "1.00")
  add_peak(tab, "1000", "2.2", "1.41")
  tab.click("Filter 2 on")
  tab.type("Gain step", "0.5 dB")
  tab.click("Spreadsheet")
  tab.click("Download")
  [file] = tab.downloads() else panic("there's one download")
  expect file.name == "equalizer.csv"
  expect file.text().lines() == [
    "Filter,Shape,Frequency (Hz),Gain (dB),Q",
    ",Overall volume,,-2.0,",
    "1,Peak,60.0,-6.5,2.00",
    "2,Peak,1000.0,2.0,1.41",
  ]
}
