// The settings as text, to load or type into the equipment.
import ./bank { Bank }
import ./filter { Filter, Shape, Tenths, tenths_in }
import ./headroom { volume_cut }

pub table Format | label: Str      | file_name: Str {
  plain          | "Plain list"    | "equalizer.txt"
  apo            | "Equalizer APO" | "config.txt"
  csv            | "Spreadsheet"   | "equalizer.csv"
}

// A filter that's switched off is left out, just as if it had been deleted.
pub fn write(bank: Bank, format: Format) -> Text {
  var lines: List<Text> = [heading(tenths_in(-volume_cut(bank)), format)]
  for index, filter in bank.filters.filter(it => it.is_on) {
    lines.push(line(index + 1, filter, format))
  }

  lines.join("\n") + "\n"
}

fn heading(volume: Tenths, format: Format) -> Text {
  match format {
    :plain => "Overall volume: {volume} dB"
    :apo => "Preamp: {volume} dB"
    :csv => "Filter,Shape,Frequency (Hz),Gain (dB),Q\n,Overall volume,,{volume},"
  }
}

fn line(number: Int, filter: Filter, format: Format) -> Text {
  Filter { shape, hertz, gain, q, .. } = filter
  match format {
    :plain => [
      "{number}.".pad_end(3),
      shape.label.pad_end(10),
      "{hertz} Hz".pad_start(10),
      "{gain} dB".pad_start(8),
      "Q {q}",
    ].join(" ")
    :apo => "Filter {number}: ON {apo_code(shape)} Fc {hertz} Hz Gain {gain} dB Q {q}"
    :csv => "{number},{shape.label},{hertz},{gain},{q}"
  }
}

// The shelves that end in C take their center frequency and a Q, as ours do.
table apo_code(shape: Shape) -> Str {
  :peak       => "PK"
  :low_shelf  => "LSC"
  :high_shelf => "HSC"
}
