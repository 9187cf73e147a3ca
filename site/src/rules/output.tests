import ./filter { Hundredths }
import ./gain_step { GainStep }
import ./helpers { bank_of }

const filters: List<Filter> = [
  Filter { shape: :low_shelf, hertz: 57.5, gain: -12.0, q: 0.7 },
  Filter { hertz: 300.0, gain: 9.0, q: 1.0, is_on: false },
  Filter { hertz: 1000.0, gain: 0.5, q: 4.32 },
  Filter { shape: :high_shelf, hertz: 16000.0, gain: -1.5, q: 0.7 },
]

test "Equalizer APO's format" {
  expect write(bank_of(filters), :apo).lines() == [
    "Preamp: -0.5 dB",
    "Filter 1: ON LSC Fc 57.5 Hz Gain -12.0 dB Q 0.70",
    "Filter 2: ON PK Fc 1000.0 Hz Gain 0.5 dB Q 4.32",
    "Filter 3: ON HSC Fc 16000.0 Hz Gain -1.5 dB Q 0.70",
  ]
  expect write(bank_of([]), :apo) == "Preamp: 0.0 dB\n"
}

test "the plain list lines up" {
  expect write(bank_of(filters), :plain).lines() == [
    "Overall volume: -0.5 dB",
    "1.  Low shelf     57.5 Hz -12.0 dB Q 0.70",
    "2.  Peak        1000.0 Hz   0.5 dB Q 4.32",
    "3.  High shelf 16000.0 Hz  -1.5 dB Q 0.70",
  ]
}

test "the spreadsheet has the volume in its column for gains" {
  expect write(bank_of(filters), :csv).lines()[..3] == [
    "Filter,Shape,Frequency (Hz),Gain (dB),Q",
    ",Overall volume,,-0.5,",
    "1,Low shelf,57.5,-12.0,0.70",
  ]
}

fn read_apo_filter(text: Str) -> Filter? {
  ["Filter", _, "ON", code, "Fc", hertz, "Hz", "Gain", gain, "dB", "Q", q] =
    text.words().list() else return none
  shape = match code {
    "PK" => Shape.peak
    "LSC" => :low_shelf
    "HSC" => :high_shelf
    else => return none
  }

  Filter {
    shape,
    hertz: try Tenths.read(hertz),
    gain: try Tenths.read(gain),
    q: try Hundredths.read(q),
  }
}

test "any export reads back as the whole volume cut, and the filters that are on" (
  list: List<Filter>,
  step: GainStep,
) {
  bank = bank_of(list, step: step)
  lines = write(bank, :apo).lines()
  expect Tenths.read(lines[0].words().list()[1]).map(it => it.units * -100) == volume_cut(bank)
  expect lines[1..].map(it => read_apo_filter(it))
    == bank.filters.filter(it => it.is_on).map(it => some(it))
}

test "a filter that's off is exported just as one that's deleted" (
  list: [Filter; 3],
  format: Format,
) {
  index = each(0..3)
  var switched = bank_of(list), deleted = bank_of(list)
  switched.switch(index, false)
  deleted.delete(index)
  expect write(switched, format) == write(deleted, format)
}
