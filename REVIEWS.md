# Reviews

## 2027-01-08, at 978f9e4

Two bugs were found, and neither is in a proved rule. Rows are separated here by slashes, and table A is
`20 75 / 40 75 / 60 87 / 90 75 / 20000 75`.

### What was tried

All of it was on the built page in Chromium.

- 312 generated projects, with one to eight seats and every step and rate, were given "Add all that help"
  and compared with a separate model of the cookbook. The error, the volume cut, the steps, the export,
  "Most boost", the seats' errors and the planted nulls were all right.
- About 20 odd tables, and odd text in a filter's fields and in "Filters allowed".
- Drags, Escape, double-clicks, Undo, two tabs, full storage, and saves that were old, cut short or against
  a rule. What's played was recorded at each sample rate.
- A table of 131,072 rows took 5 s to read and 2 s to use. "Add all that help" took under 1.5 s on eight
  ragged seats, with room for 32 filters.

### Bugs

1. **Double-clicking a button of the "Paste a table" dialog adds a filter that nobody asked for.**
   - Input: open the page in a window of 1920 × 1080, click "Paste a table", enter A, and double-click
     "Use as measurement".
   - Right: A is loaded with no filters and an error of 2.41 dB, as after one click. The owner clicked only
     that button, and the page already ignores the second click on its delete buttons.
   - Seen: the list also has a peak of **−15.0 dB at 8970 Hz**, Q 3.00, and the error is 3.55 dB. The peak
     is saved and exported, with no message. One Undo removes it.
   - "Add as another seat", "Use as target" and even "Cancel" (−15.0 dB at 659 Hz) do the same. It happened
     at all seven window sizes that were tried, whenever the button lay over the graph. At 1366 × 768 the
     peak is −1.4 dB at 12.6 kHz, which is easy to miss.

2. **A valid CSV file is misread if it has three columns, and only some of its cells are quoted.** That's
   how a spreadsheet writes any cell that has a comma in it.
   - Input: `20,75,"12,5" / 40,75,"10,1" / 60,87,"-3,5" / 90,75,"8,2" / 20000,75,"0,4"`, which is A with a
     phase in decimal commas.
   - Right: it's read as A, and the advice is "Cut 12.2 dB at 60 Hz", as it is with semicolons. README.md
     says that commas and decimal commas are understood, and the same rows can be read only one way as CSV.
   - Seen: "Read 5 rows, covering 21 Hz to 19.9 kHz", with **no warning**. The phase is taken for the
     loudness, and the advice is "Cut 7.7 dB at 25.4 Hz".
   - `Hz,Left,Right / 20,75,74 / 60,87,85 / 500,75,74 / "1,000",72,73 / "4,000",80,81 / "16,000",70,71`
     should reach 16 kHz. It gives "Read 6 rows, covering 20 Hz to 501 Hz", and warns of line 2, which is sound.
   - `20,75,"Left" / 60,87,"Left" / 20000,75,"Left"` should give three rows. It gives "No rows were found".

### For the owner to decide

These follow from choices that README.md names, or could fairly be wanted, but each could hurt.

- **Should the arrow keys round the gains twice?** With gains of −6.7 and −0.7, pressing Down twice on the
  closed "Gain step" list passes through 0.5 dB and gives −6.0 and 0.0. Choosing 1 dB directly gives −7.0
  and −1.0. It also takes two Undos to get back.
- **Should listening match the figures at 44.1 and 96 kHz?** The ticket says that they use the same numbers.
  At 96 kHz, with +6 dB at 10 and 16 kHz (Q 1.41), the page shows a cut of 8.0 dB and plays 6.9. At a step
  of 1 dB, with −10 dB at 16 kHz instead, it shows 4.0 and plays 5.0. The treble's shape differs too: a lone
  +10 dB at 16 kHz lifts 10.24 kHz by 3.3 dB on the graph, and by 1.6 dB in the sound.
- **Should a null be boosted when a bass-only table stops in it?** `20 75 / 40 75 / 55 69 / 92 69 / 96 55`
  gets +5.7 dB at 92.7 Hz, with no hatching or warning, since an end below 100 Hz counts as a roll-off even
  when it's the table's top. Likewise `20 75 / 4000 75 / 7000 69 / 11500 69 / 12000 55` gets a shelf that
  lifts its last row, and all that wasn't measured above it, by 5.9 dB.
- **Should a notch just under 3 dB deep rise with its valley?** In `20 75 / 100 75 / 140 70 / 194 70 /
  200 67.2 / 206 70 / 280 70 / 400 75 / 20000 75` it's under a tenth of an octave wide, and is lifted by 5.9 dB.
- **Should a new measurement shrink the range to one point?** End the range at 65 Hz, and use
  `20 40 / 100 66 / 130 75 / 20000 75`. The range becomes "65 Hz to 65 Hz", and the advice is to boost
  that speaker's roll-off by 5.9 dB.
- **Should the dialog warn of rows that land under 20 Hz?** `20;75 / 60;87 / 500;75 / 1.000;70 / 4.000;80 /
  16.000;70` loses its top three rows, and the only sign is "covering 20 Hz to 501 Hz". The same goes for
  `1 000 72` among rows of three columns. The other way round, one loudness typed as `87,0` among rows such
  as `60.000 75.1` moves every row under 100 Hz off the top of the graph.
- **Should a few thousandths of a decibel cost a whole step?** At 1 dB, +4 dB at 100 Hz needs a cut of 4.0.
  Adding +1 dB at 3 kHz (both Q 1.41) makes it 5.0.
