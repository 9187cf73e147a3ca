# Reviews

## 2027-01-08, at 978f9e4

Two bugs were found, and neither is in a proved rule. Rows are separated here by slashes, and table A is
`20 75 / 40 75 / 60 87 / 90 75 / 20000 75`.

### What was tried

All of it was on the built page in Chromium.

- 312 generated projects, with one to eight seats and every step and rate, were given "Add all that help"
  and compared with a separate model of the cookbook. The error, the volume cut, the steps, the export,
  "Most boost", the seats' errors and the planted nulls were all right.
- About 20 odd tables, and odd text in a filter's fields and in "Filters allowed".
- Drags, Escape, double-clicks, Undo, two tabs, full storage, and saves that were old, cut short or against
  a rule. What's played was recorded at each sample rate.
- A table of 131,072 rows took 5 s to read and 2 s to use. "Add all that help" took under 1.5 s on eight
  ragged seats, with room for 32 filters.

### Bugs

1. **Double-clicking a button of the "Paste a table" dialog adds a filter that nobody asked for.**
   - Input: open the page in a window of 1920 × 1080, click "Paste a table", enter A, and double-click
     "Use as measurement".
   - Right: A is loaded with no filters and an error of 2.41 dB, as after one click. The owner clicked only
     that button, and the page already ignores the second click on its delete buttons.
   - Seen: the list also has a peak of **−15.0 dB at 8970 Hz**, Q 3.00, and the error is 3.55 dB. The peak
     is saved and exported, with no message. One Undo removes it.
   - "Add as another seat", "Use as target" and even "Cancel" (−15.0 dB at 659 Hz) do the same. It happened
     at all seven window sizes that were tried, whenever the button lay over the graph. At 1366 × 768 the
     peak is −1.4 dB at 12.6 kHz, which is easy to miss.

2. **A valid CSV file is misread if it has three columns, and only some of its cells are quoted.** That's
   how a spreadsheet writes any cell that has a comma in it.
   - Input: `20,75,"12,5" / 40,75,"10,1" / 60,87,"-3,5" / 90,75,"8,2" / 20000,75,"0,4"`, which is A with a
     phase in decimal commas.
   - Right: it's read as A, and the advice is "Cut 12.2 dB at 60 Hz", as it is with semicolons. README.md
     says that commas and decimal commas are understood, and the same rows can be read only one way as CSV.
   - Seen: "Read 5 rows, covering 21 Hz to 19.9 kHz", with **no warning**. The phase is taken for the
     loudness, and the advice is "Cut 7.7 dB at 25.4 Hz".
   - `Hz,Left,Right / 20,75,74 / 60,87,85 / 500,75,74 / "1,000",72,73 / "4,000",80,81 / "16,000",70,71`
     should reach 16 kHz. It gives "Read 6 rows, covering 20 Hz to 501 Hz", and warns of line 2, which is sound.
   - `20,75,"Left" / 60,87,"Left" / 20000,75,"Left"` should give three rows. It gives "No rows were found".

### For the owner to decide

These follow from choices that README.md names, or could fairly be wanted, but each could hurt.

- **Should the arrow keys round the gains twice?** With gains of −6.7 and −0.7, pressing Down twice on the
  closed "Gain step" list passes through 0.5 dB and gives −6.0 and 0.0. Choosing 1 dB directly gives −7.0
  and −1.0. It also takes two Undos to get back.
- **Should listening match the figures at 44.1 and 96 kHz?** The ticket says that they use the same numbers.
  At 96 kHz, with +6 dB at 10 and 16 kHz (Q 1.41), the page shows a cut of 8.0 dB and plays 6.9. At a step
  of 1 dB, with −10 dB at 16 kHz instead, it shows 4.0 and plays 5.0. The treble's shape differs too: a lone
  +10 dB at 16 kHz lifts 10.24 kHz by 3.3 dB on the graph, and by 1.6 dB in the sound.
- **Should a null be boosted when a bass-only table stops in it?** `20 75 / 40 75 / 55 69 / 92 69 / 96 55`
  gets +5.7 dB at 92.7 Hz, with no hatching or warning, since an end below 100 Hz counts as a roll-off even
  when it's the table's top. Likewise `20 75 / 4000 75 / 7000 69 / 11500 69 / 12000 55` gets a shelf that
  lifts its last row, and all that wasn't measured above it, by 5.9 dB.
- **Should a notch just under 3 dB deep rise with its valley?** In `20 75 / 100 75 / 140 70 / 194 70 /
  200 67.2 / 206 70 / 280 70 / 400 75 / 20000 75` it's under a tenth of an octave wide, and is lifted by 5.9 dB.
- **Should a new measurement shrink the range to one point?** End the range at 65 Hz, and use
  `20 40 / 100 66 / 130 75 / 20000 75`. The range becomes "65 Hz to 65 Hz", and the advice is to boost
  that speaker's roll-off by 5.9 dB.
- **Should the dialog warn of rows that land under 20 Hz?** `20;75 / 60;87 / 500;75 / 1.000;70 / 4.000;80 /
  16.000;70` loses its top three rows, and the only sign is "covering 20 Hz to 501 Hz". The same goes for
  `1 000 72` among rows of three columns. The other way round, one loudness typed as `87,0` among rows such
  as `60.000 75.1` moves every row under 100 Hz off the top of the graph.
- **Should a few thousandths of a decibel cost a whole step?** At 1 dB, +4 dB at 100 Hz needs a cut of 4.0.
  Adding +1 dB at 3 kHz (both Q 1.41) makes it 5.0.

## 2027-01-08, a second review, at 01b5449

Eight more bugs were found. The code hasn't changed since the review above, so its two are still open.
Rows are written as they are there, and table A is the same.

### What was tried

All of it was on the built page in Chromium, and mostly where the first review didn't look.

- 112 generated projects with pasted targets, bass lift, tilt, level, smoothing and five dip widths. Their
  357 suggestions were taken one at a time, and compared with a separate model. Each gave the lower error
  that it promised, kept to "Most boost", and spared the planted nulls. Switching off matched deleting.
- About 3,200 random clicks, keys, drags and half-typed fields, comparing the controls and the export with
  the save. Nothing panicked, and only bug 8 turned up.
- What lies under the pointer after a click on the main buttons and switches, at eight window sizes.
- About 45 more odd tables, files in other encodings, 4 MB files that aren't tables (under 5 s), odd names,
  two fingers at once, a ten-minute song chosen twice, and going Back to an older copy of the page.

### Bugs

1. **Suggestions boost a narrow null, with no hatching or warning, if the pasted target has a null there
   too.** That can happen when one speaker is matched to the other's measurement, in the same room.
   - Input: use `20 75 / 100 75 / 140 70 / 190 70 / 200 55 / 210 70 / 280 70 / 400 75 / 20000 75` as the
     measurement, and `20 75 / 190 75 / 200 60 / 210 75 / 20000 75` as the target. Click "Add this filter".
   - Right: the null at 200 Hz stays hatched and isn't lifted, as with the flat target. It's 15 dB deep and
     0.14 octaves from edge to edge, and the chosen width is 1/3. SPEC.md says that such a dip is never
     boosted, and it's none of the exceptions that README.md lists under that rule.
   - Seen: the hatching goes, and the filter is **+5.5 dB at 199 Hz**, Q 1.49. There's no boost warning.

2. **Double-clicking the word "Suggested" on the graph adds a second, large filter.**
   - Input: at 1920 × 1080, use A, and double-click the word beside the ⊕. One click on it takes the suggestion.
   - Right: just −12.2 dB at 60 Hz is added, for an error of 0.57 dB, as by a double-click on the ⊕ itself.
   - Seen: **−12.1 dB at 85.7 Hz**, Q 3.00, is added too, saved and exported, and the error is 2.38 dB.
     On the opening example, the error goes up from 3.62 to 3.93 dB. It happened at all four sizes tried.

3. **Switching a filter off and on again, without moving the mouse, switches off another filter.**
   - Input: at 1920 × 1080 or 1366 × 768, use A, click "Add this filter", and type in a peak at 200 Hz,
     +4.0 dB and Q 2.00. Click "Get settings", which scrolls to the page's end. Click filter 2's switch,
     wait a second, and click again in the same place.
   - Right: both filters are on again. That's how anyone compares the sound with a filter and without.
   - Seen: the first click moves the list down by a row, so the second switches off filter 1. **Both are
     off**, and the export has no filters.

4. **With "Level" raised, a new measurement's range starts at 20 Hz, and the advice boosts its roll-off.**
   - Input: set "Level" to +2.0 dB, and then use `20 45 / 60 75 / 20000 75`.
   - Right: the range starts at about 60 Hz, as it does at +1.9 dB. README.md says that a new measurement
     moves the range's start to where its bass does.
   - Seen: the range is "20 Hz to 16 kHz", and the advice is **"Boost 5.9 dB at 25.4 Hz"**, where the speaker
     is over 20 dB down. `20 45 / 60 75 / 200 76 / 400 75 / 2000 74 / 20000 75` starts at 60 Hz with a
     level of +2, at 120 Hz with +3, and at 20 Hz with +4.

5. **A CSV row is dropped if a later column has a space in it,** such as a note, a name or a time. No cell
   is quoted, so this isn't bug 2 of the first review.
   - Input: `20,75, / 40,75, / 60,87,big boom / 90,75, / 20000,75,`
   - Right: it's read as A, as it is with the note "boom", or with semicolons. README.md says that commas
     are understood.
   - Seen: the dialog says that line 3 couldn't be read. Without it the error is 0.00 dB, with "Nothing more
     to suggest". `20,75,Left speaker / 60,87,Left speaker / 20000,75,Left speaker` gives "No rows were found".

6. **If rows end in a comma, one whole-number loudness loses every row that has a decimal.**
   - Input: `20, 75.2, / 40, 75.1, / 60, 87.3, / 90, 75, / 20000, 75,`
   - Right: five rows, and "Cut 12.5 dB at 59.9 Hz", as when the last two are written `75.0,`.
   - Seen: "Read 2 rows, covering 90 Hz to 19.9 kHz", and three sound lines are said to be unreadable.

7. **A text file that isn't UTF-8 can't be opened.**
   - Input: "Open a file", with A's rows as `20;75;0` under the heading `Frequency [Hz];Level [dB];Phase [°]`,
     saved as Windows-1252. Or A with tabs, saved as UTF-16. Spreadsheets on Windows write both.
   - Right: five rows, as from the first file in UTF-8. README.md says that a text file can be opened.
   - Seen: "That file isn't plain text."

8. **Pressing Tab during a drag leaves the advice stuck.**
   - Input: use A, and add two peaks at different frequencies. Drag the first one's dot, press Tab, move a
     little further, and let go.
   - Right: the drag ends, and the advice is worked out again.
   - Seen: five seconds later it's still dimmed, and "Add this filter" is disabled. The moved filter is shown
     and exported, but isn't saved until the next change, or until the page is left.

### For the owner to decide

- **Should a peak lose its Q when its shape is changed and changed back?** With A's suggested filter, Down
  and then Up on its "Shape" list turns Q 3.86 into 0.70, and the error from 0.57 into 3.30 dB. README.md
  doesn't mention it, and choosing "Peak" again doesn't bring the Q back.
- **Should one row of rumble decide where the bass starts?** `20 74 / 25 55 / 35 60 / 60 75 / 20000 75` is
  scored from 20 Hz, with an error of 5.12 dB. With 72 in its first row, it's scored from 57 Hz, with 0.11.
- **Should Escape keep the tick on "Keep my filters"?** It keeps the table, but the box is clear when the
  dialog is opened again, so "Use as measurement" would then delete the filters.
- **Should a Q of 0.707 or a frequency of 31.25 be refused?** Both are usual settings. The page says only
  "This isn't valid", and not that there are too many decimals. It also refuses a gain of `-6,3`, though
  a table may have decimal commas.
