import ./helpers { rows_of }

fn pairs(text: Str) -> List<(F64, F64)> { parse(text).rows.map(row => (row.hertz, row.decibels)) }

test "the usual ways to write a table all read the same" {
  text = each(
    "31.5 72.5\n1000 -3",
    "31.5\t72.5\r\n1000\t-3\r\n",
    "31.5\t72.5\r1000\t-3",
    "\u{feff}31.5,72.5\n1000,-3",
    "31.5, 72.5, 180\n1000, -3, -12",
    "31.5 , 72.5\n1000 ,-3",
    "31.5,\t72.5\n1,000,\t-3",
    "31,5;72,5\n1000;-3",
    "31,500 72,500\n1000,000 -3,000",
    "31.5\t72.5\n1,000\t-3",
    "31.5 Hz  72.5 dB\n1 kHz  −3 dB",
    "31.5 Hz,72.5 dB\n1k,-3dB",
    "\"31.5\",\"72.5\"\n\"1,000.0\",-3",
    "  3.15e1   +72.5\n\n  1e3   -3.0",
  )
  expect pairs(text) == [(31.5, 72.5), (1000.0, -3.0)]
  expect parse(text).skipped.is_empty()
}

test "a quote, a space or a blank in a later column loses no row" {
  found = parse(rows_of([
    each(
      `20,75,"Left" / 60,87.5,"Left" / 20000,75,"Left"`,
      "20,75, / 60,87.5,big boom / 20000,75,",
      "20,75,Left speaker / 60,87.5,Left speaker / 20000,75,Left speaker",
      "20, 75, / 60, 87.5, / 20000, 75,",
    ),
  ]))
  expect found.rows.map(row => (row.hertz, row.decibels))
    == [(20.0, 75.0), (60.0, 87.5), (20000.0, 75.0)]
  expect found.skipped.is_empty()
}

test "a row that has only one reading gets it, however its separators are mixed" {
  row = each(
    `20,75, note`,
    `20,75, "12,5"`,
    `20,75, 9000`,
    `20, 75,note`,
    `20,75,12 30`,
    `20 75 ; a note`,
    `20 75,`,
  )
  expect pairs(row) == [(20.0, 75.0)]
}

test "a row that can be read in two ways goes by the comma that has a space after it" {
  expect pairs("20,75, 12") == [(20.75, 12.0)] and pairs("20, 75,12") == [(20.0, 75.12)]
}

test "a later column never stands in for a loudness that's missing or can't be read" {
  row = each(
    `20,,75 12`,
    `20,, 12`,
    `20, ,12`,
    "20\t\t 12",
    `"20",,12`,
    `20,"75 80"`,
    `"20,75"`,
    "1 000 Hz\t72",
    "1 000 ; 72",
    "1 000, 72",
  )
  expect parse(row) == Readings { skipped: [1] }
}

test "a quoted cell may have several lines, even in a heading, and they count in a line's number" {
  found = parse(rows_of([
    `Hz,dB,"Mic / 30 40" / 20,75," / 50,60" / "","" / 2o,70,"a / 55 65" / 60,87,x / 70`,
  ]))
  expect found.rows.map(it => it.hertz) == [20.0, 60.0] and found.skipped == [6, 9]
}

test "a stray quote, an inch or a ditto mark swallows no row" {
  table = each(
    `20,75,"oops / 40,75,x / 60,87,"fine"`,
    `20,75,the "big / 40,75,x / 60,87,woofer 12"`,
    `20 75 Left / 40 75 " / 60 87 "`,
    `* A "remark / 20 75 12" / 40 75 / 60 87`,
  )
  expect pairs(rows_of([table])) == [(20.0, 75.0), (40.0, 75.0), (60.0, 87.0)]
}

test "headings and remarks are passed over without complaint" {
  found = parse("* Measured by REW, 2027\nFreq(Hz) SPL(dB) Phase\n20 70 -45\n# halfway\n40 75 10")
  expect found.rows.size == 2 and found.skipped.is_empty()
}

test "a damaged row is reported by its line" {
  text = "Hz dB\n2o 70\n30 71\n40\n50 nan\nsixty 70\n70 inf\n75 9000\n-5 70\n78\t\t12\n80 72"
  expect pairs(text) == [(30.0, 71.0), (80.0, 72.0)]
  expect parse(text).skipped == [2, 4, 5, 6, 7, 8, 9, 10]
}

test "any text gives only usable numbers" (text: Text) {
  expect parse(text).rows.all(row => row.hertz >= 0.0 and row.decibels.abs() <= 300.0)
}

test "a table reads back" (rows: List<(u16, i8)>) {
  separator = each(" ", "\t", ",", ", ", ";")
  text = rows.map(((hertz, level)) => "{hertz}.5{separator}{level}").join("\n")
  expect pairs(text) == rows.map(((hertz, level)) => (F64(hertz) + 0.5, F64(level)))
}

test "a mark in a frequency isn't taken for the other kind" {
  expect pairs("31,5;70,5\n16.000;60,0") == [(31.5, 70.5), (16000.0, 60.0)]
  expect pairs("800 70\n1,25 kHz 72") == [(800.0, 70.0), (1250.0, 72.0)]
  expect pairs("3 runs\tleft, right\n31.5\t70\n1,000\t72") == [(31.5, 70.0), (1000.0, 72.0)]
}

type Notation = plain | grouped | kilohertz

// A table from 192 kHz equipment ends at 96 kHz.
type TensOfHertz = Int where 1 <= it <= 9600

test "a table reads back with either decimal mark, however its thousands are written" (
  rows: List<(TensOfHertz, i8)>,
  has_tenths: Bool,
) {
  (decimal, thousands) = each((".", ","), (",", "."))
  (notation, separator) = (each(Notation.all), each(" ", "\t", ";"))

  // Only a decimal comma somewhere else can show that 1.000 is a thousand.
  tenths = if has_tenths or (notation == :grouped and thousands == ".") { "{decimal}0" } else { "" }
  var text: Text = each("", "3 runs{separator}left,right\n")
  for (tens, level) in rows {
    (whole, rest) = (tens / 100, (tens % 100).zero_pad(2))
    frequency = match notation {
      :grouped if whole > 0 => "{whole}{thousands}{rest}0"
      :kilohertz => "{whole}{decimal}{rest} kHz"
      else => "{tens * 10}"
    }

    text.add("{frequency}{separator}{level}{tenths}\n")
  }

  expect pairs(text).map(((hertz, level)) => (hertz.round_to(6), level))
    == rows.map(((tens, level)) => (F64(tens) * 10.0, F64(level)))
}

// A later cell is made of these, which between them look like every separator and like other rows.
table Scrap        | text: Str {
  number           | "12"
  decimal          | "7.5"
  word             | "boom"
  comma            | ","
  space            | " "
  semicolon        | ";"
  tab              | "\t"
  quote            | `"`
  next_line        | "x\n30,40"
  next_spaced_line | "x\r\n30 40"
}

type Loudness = Int where -99 <= it <= 99

data LongRow {
  tens: TensOfHertz,
  level: Loudness,
  has_half: Bool,
  later: [[Scrap?; 3]; 2],
  is_quoted: [Bool; 4],
}

// As a spreadsheet writes a cell, though a quote inside one may be left bare.
fn written(cell: Str, separator: Str, is_quoted: Bool) -> Text {
  needs_quotes = cell.contains(separator)
    or cell.has('\n')
    or cell.trim().starts_with(`"`)
    or cell.starts_with(" ")
  if is_quoted or needs_quotes { `"` + cell.replace(`"`, `""`) + `"` } else { cell }
}

test "a table reads back whatever its later columns hold, and whichever cells are quoted" (
  rows: List<LongRow>,
  is_grouped: Bool,
) {
  (separator, decimal) = (each(" ", "\t", ",", ", ", ";"), each(".", ","))
  lines = rows.map(row => {
    frequency = if is_grouped and decimal == "." {
      (row.tens * 10).with_commas()
    } else {
      "{row.tens * 10}"
    }

    loudness = if row.has_half { "{row.level}{decimal}5" } else { "{row.level}" }
    cells = [frequency, loudness]
      + row.later.map(scraps => scraps.map(it => "{it?.text else ""}").join(""))
    List.filled_by(4, i => written(cells[i], separator, row.is_quoted[i])).join(separator)
  })

  expect parse(lines.join("\n")).skipped.is_empty()
  expect pairs(lines.join("\n")) == rows.map(row => {
    half = if not row.has_half { 0.0 } else if row.level < 0 { -0.5 } else { 0.5 }
    (F64(row.tens) * 10.0, F64(row.level) + half)
  })
}

// What may follow a row's loudness. Only a number or a word fills a column.
table Extra | cell: Str | is_filled: Bool {
  number    | "-45"     | true
  word      | "bit"     | true
  blank     | ""        | false
  decibels  | "dB"      | false
  hertz     | "Hz"      | false
  kilohertz | "kHz"     | false
}

data WrittenRow { extras: [Extra; 3], has_units: Bool, follows_remark: Bool }

test "in any table, the odd line is the first row that lacks the commonest count of columns" (
  rows: List<WrittenRow>,
) {
  separator = each(" ", "\t", ",", ", ", ";")
  var lines: List<Text> = ["Frequency and loudness"], written = List<(Int, Int)>()
  for row in rows {
    if row.follows_remark { lines.push("# 1 2 3 4 5 6") }
    start: List<Text> = if row.has_units { ["1kHz", "75dB"] } else { ["1000", "75"] }
    lines.push((start + row.extras.map(it => "{it.cell}")).join(separator))
    written.push((lines.size, 2 + row.extras.count(it => it.is_filled)))
  }

  found = parse(lines.join("\n"))
  counted = written.filter(it => not found.skipped.has(it.0))
  expect counted.size == found.rows.size

  // Sorts are stable, so a tie goes to the smallest count.
  usual = [2, 3, 4, 5].sorted_by(count => -counted.count(it => it.1 == count))[0]
  expect found.odd_line == counted.first_where(it => it.1 != usual)?.0
}
