# Equalizer Curve Fitter

A web page for taming a boomy speaker. Paste its measured response, drag filters until it meets your
target, and copy the settings with the volume cut that they need. It runs in the browser with no
server, and keeps your work there.

It's written in Stet, whose pages are experimental. It has been tried only in Chromium.

    stet run --watch        # serves the page, and needs Node 22.15 or later
    stet test --scripts     # runs the tests, some of which need Chromium and Python 3.10
    stet prove              # proves the claims
    stet release --scripts  # writes the site to site/dist

## Using it

The page opens on a made-up example.

1. **Paste a table** with a frequency and a loudness on each line, or open a text file. Tabs, spaces,
   commas, semicolons, decimal commas and headings are understood. A table can also be your target.
   A quoted cell is one cell, whatever it holds, and the columns after the second are ignored.
   [Some rows can be read in two ways](#rows-that-can-be-read-in-two-ways).
   If the rows don't all fill the same number of columns, the dialog names the first odd one. That
   misses a misread row with the usual count, such as "1 000 72" among rows of three columns, or a
   table whose rows are all misread alike. If most rows are misread, the one that it names is sound.
2. **Set your limits:** how many filters your equipment has, its gain step, the narrowest dip to boost,
   the most boost, and the range to correct. A new measurement moves the range's start to where its bass does,
   whatever the target's "Level".
3. **Add filters.** Take the suggestion, or double-click the graph. Drag a dot to move its filter and
   a side grip to set its width, or type in the list. If the list lifts the bottom of a hatched dip by
   more than 0.1 dB, a warning above it names the greatest lift. It changes and blocks nothing.
4. **Listen** to pink noise or a song, with the filters and without. The volume cut always applies.
   Stop and "Pink noise" also drop a song that's still loading.
5. **Copy the settings** as a plain list, for Equalizer APO, or for a spreadsheet.

On a dot, the arrow keys move it (further with Shift), Page Up, Page Down and the wheel change its
width, Enter switches it, and Delete deletes it. Escape cancels a drag, and Ctrl+Z undoes. On the
graph itself, the left and right arrow keys read out each point.

A double-click adds a peak only if both clicks are on the empty graph. A second click that lands on
another control than the first is ignored, and so is one on "Add this filter". A filter's or a seat's switch
stays where it is on the screen when you click it. That may leave a gap at the page's top or end until the
next change.

The filters are the Audio EQ Cookbook's peaks and shelves, up to 15 dB and a Q of 12. Equipment that
defines Q another way will give another curve. Curves are sampled 48 times an octave. The target is
set at the measurement's median level, and the error is the RMS distance from it within the range.

### Rows that can be read in two ways

Each row is split at the first of these that gives a frequency and a loudness: a tab, a semicolon, a comma
with a space after it, a space, or a comma.

- **A bare comma is a decimal mark only if something else splits the row.** So `20,75, 12` is 12 dB at
  20.75 Hz, and `20, 75,12` is 75.12 dB at 20 Hz. But `31,5,72` and `31,5, n/a` are both 5 dB at 31 Hz.
- **1.000 Hz is a thousand only among decimal commas,** and there 1,000 Hz is one. A single loudness such as
  `87,0` decides that for the whole table. No mark for thousands is safe from 100,000 Hz up.
- **A space can't mark thousands.** `1 000 72` is 0 dB at 1 Hz, and `1 000 ; 72` is skipped.
- **A row that lands under 20 Hz or past the graph's top gets no warning.** Check what the dialog says is covered.
- **A tab or a space at the start of a row is an indent,** and not a blank frequency.
- **Among spaces, "kHz" belongs to the number before it,** so `20 75 kHz` is skipped.
- **A quote that begins a cell takes in the lines below,** if the next quote ends a cell. Ditto marks don't.

## Seats

A room's bass changes from seat to seat, so you can keep up to eight measurements and fit one list of
filters to them all. Use the first as the measurement. Then paste each of the others and choose **Add
as another seat**, which keeps your filters, target, limits and range. A seat is refused if it and all
the others, on or off, would have less than an octave of the graph in common. "Use as measurement"
replaces all the seats.

- **The page draws, scores and corrects the average** of the seats that are on. That's the plain mean
  of their decibels, over the frequencies that they all cover. Each seat is drawn faintly behind it,
  shifted so that its own target lies on the average's.
- **The seat list** switches and deletes seats, though never the last one that's on. It gives each
  one's error with the filters and without, and marks any that the filters make worse. A seat is scored
  as if it had been pasted alone, but at the average's points, so its overall loudness doesn't count.
- **Any seat's narrow dips** are hatched, protected and warned of, as well as the average's own.
- **No suggestion leaves a seat worse off** than it is with no filters, though a seat may give back some
  of what it has gained. One that your own filters have made worse is taken no further. If the best
  filter would break this rule, a gentler one is suggested. If that leaves nothing, the page names the
  seat. Your own filters are never blocked.

Seats and their switches are saved, and each change can be undone. A project that was saved before
there were seats opens as one. The seat list and "Add as another seat" don't show on the example.

## The gain step

If your equipment takes gains only in half or whole decibels, choose that **Gain step** under "Your
equipment". Every filter's gain and the overall volume are then a whole number of steps, and the graph,
the figures, the sound and the export all use those numbers. Frequencies and Q aren't affected.

- **Choosing a step rounds each gain in the list** to the nearest step, whether its filter is on or off.
  Halfway goes toward zero, and a filter that rounds to 0.0 dB stays. A finer step doesn't bring the old
  gains back, but one Undo restores both them and the old step.
- **A gain that you type, drag or get by a double-click** is rounded the same way. One that's typed past
  15 dB, or with a second decimal, is refused and not rounded.
- **On a dot, the up and down arrow keys** move it by one step, or by 1 dB with Shift.
- **Suggested gains** come in the same steps.
- **The volume cut is rounded up** to a step, so that it still offsets any boost.

The step starts at 0.1 dB, also in a project that was saved before there was a choice. It's saved, and a
new measurement keeps it.

## The rules, and what's proved

The rules are in site/src/rules, which has no vars or views. The proofs stop there, so all that the page
draws, plays, exports and saves is only tested, as are its clicks, keys and Undo. A proof covers the calls
that return, and not a panic. It speaks of the graph's *points*, which are 48 to the octave, and not of
your table's rows. "The search" is the code that proposes filters, each of which is checked before it's offered.

- **The list never holds more filters than the equipment allows.** This is proved of every list. A
  filter that's off still counts, and the limit can't be lowered below the number in the list.
- **Switching a filter off gives exactly the same curve as deleting it.** This is proved, of the
  volume cut too. So is that the combined curve is the sum of the filters that are on, and that
  switching, changing or deleting one leaves the others alone.
- **Every filter's gain, and the overall volume, is a whole number of steps.** This is proved of every
  list, of the volume cut and of the player's cut. It's proved that choosing a step, or adding or changing
  a filter, gives the nearest step with halfway toward zero and changes nothing else, and that a suggested
  gain is on a step already. That a drag or a double-click picks the nearest step is only tested, as is
  how far a key moves a dot.
- **The graph, the figures, the sound and the export use the same numbers.** They all read one list, which
  holds just the rounded gains. At a sample rate of 48 kHz, the player's cut is proved to be the one that's
  shown. At 44.1 or 96 kHz the sound can differ from the page, both in its cut and in the shape of a treble
  filter, since the player always runs at 48 kHz.
- **At 0.1 dB, every answer is as it was before there were steps.** It's proved that the list's rounding
  changes no gain there. The rest is only tested.
- **Switching a seat off gives exactly the same curves, figures and suggestions as deleting it.** It's
  proved that the average, each seat's curve, their targets, the scored range and the advice all come
  out identical.
- **There are never more than eight seats, and at least one is on.** This is proved of every project. So
  is exactly when a new seat is refused, and that switching or deleting one leaves the others alone.
- **The average is the plain mean.** It's proved to cover just the points that all its seats do, and to
  be their mean there, rounded down to a thousandth of a decibel. One seat's is proved to be that seat
  itself. Where its ends cut off a dip is only tested, as is that the order doesn't matter.
- **No suggestion leaves a seat worse off than with no filters.** If your own filters already have, it
  makes that seat no worse. This is proved for each seat that's on, scored against its own target at the
  average's points. When there's nothing to suggest, it's proved that the page names seats exactly when
  this rule alone turned down one of the search's filters. Which names it gives is only tested, as are
  finding a gentler filter, and the seat list's figures and marks.
- **Each suggestion reduces the measured error,** which is the average's. It's proved that a suggestion adds
  just the filter that it names, lowers the error, and doesn't take the volume cut past your "Most boost",
  or further past it. The error is proved to be the sum of the squared misses at the points in your range
  that the table covers. If the range misses the table, all of the table is scored. Showing the error as
  an RMS in decibels is only tested.
- **Suggestions never boost a dip narrower than the chosen width.** It's proved that suggestions taken one
  after another lift the bottom of a narrow dip by no more than 0.1 dB in all. It can't be zero, since a
  filter's skirts reach every frequency.
  - That covers the average and every seat that's on, both smoothed and unsmoothed, and a dip that the
    table cuts off from 100 Hz to 10 kHz. A dip that only earlier filters make may get 0.1 dB from each suggestion.
  - **No target hides one.** It's proved that a dip is narrow if the unsmoothed measurement itself rises 3 dB
    from it on both sides within your width, or on one side where the table cuts off the other.
  - **These don't count as narrow dips,** and can rise with a wide one by as much as "Most boost": shallow
    ripple, a notch under 3 dB deep inside a valley, and a null at a table's end below 100 Hz or above 10 kHz.
  - Finding the table's ends, and the quietest and loudest rows at each point, is only tested.
- **A boost is aimed at a wide dip.** It's proved to be centered in a dip of the corrected average that's
  wider than your width, counting only what was measured, and never on a narrow ripple or its slope.
  That says nothing of how far it spreads, so a shelf also lifts treble that wasn't measured. Finding the
  point that's nearest to its center is only tested, though for every frequency that a filter can have.
- **The buttons keep those rules.** "Add this filter" checks its filter again, and is proved to add
  nothing that fails, and to give the list that the advice promised. "Add all that help" is proved to
  add only to the list's end, to lower the error if it adds anything, to keep to "Most boost", and to
  stop only when no suggestion is left. The compiler checks that their panel calls `Bank.add` in no other way.
- **A useful filter isn't held back, if the search finds it.** Useful means that it keeps to the limits here
  and below, and takes at least 0.02 dB off the error. It's proved that if the search proposes such a filter,
  and the list has room, you get a suggestion. The search itself is only tested, on generated booms and wide
  dips. It may miss a filter, so "Nothing more to suggest" doesn't prove that none would help.
- **Narrow dips are hatched.** It's proved that the bottom of each, in the average or a seat that's on,
  smoothed or not, is in a stretch to be hatched. How far those stretches reach is only tested.
- **The boost warning shows exactly when the list lifts a hatched dip's bottom by more than 0.1 dB.**
  This is proved. So is that it names the greatest lift, and the lowest frequency on a tie, and that the
  dip is hatched. That every hatched stretch has a bottom is only tested.
- **The volume cut offsets any boost.** It's proved that after the cut no point of the combined curve
  is above 0 dB, and that the cut is the highest boost that was found, rounded up to a step. Finding crests
  between the points, and past the graph's ends, is only tested. So it's only tested that the cut covers
  those too, and that it's no bigger than it has to be.
- **"Level" has no say in where a new measurement's range starts.** This is proved, and so is that it's kept.
  Finding where the bass starts is only tested.
- **Later columns don't change what's read, and a click adds or switches only what it was aimed at.** These are
  only tested, on generated tables and with a mouse in Chromium.
- **The dialog warns of odd rows.** It's proved that a line is picked exactly when the rows' counts of
  columns differ. Counting them, and which line is picked, are only tested. A misread table may get no warning.

The proofs take these as given, and they're **only tested**: each filter's response, and its width in
the bass, by the cookbook; reading and resampling a table; smoothing near the graph's ends, which
elsewhere is proved to be an average; the target; and that each width and step is what its label says.

The scripts in test/ record what the built page plays in Chromium, and measure its volume cut, its filters
and Stop. Two more aim a mouse at it, to try double-clicks and to measure the switches at seven window sizes.
Plain `stet test` leaves them out. Nobody has checked the sound by ear, and the exported file
hasn't been loaded into Equalizer APO itself.

## The owner's decisions

- **A table that begins or ends anywhere from 100 Hz to 10 kHz cuts off a dip there.** That dip is
  narrow if its measured part is no wider than your width. The foot of a boom counts too, since it
  can't be told from a notch. A table that was saved before this rule has those limits to the graph's
  nearest point, or about 1%.
- **An end below 100 Hz or above 10 kHz is a roll-off.** It gets a boost only if the measured part is
  wide, but it isn't hatched, and rises with a wide dip beside it. That goes even for a bass-only table that
  stops in a null under 100 Hz.
- **Suggestions share a narrow dip's 0.1 dB, and each may use three quarters of what's left,** so that
  a boost close by leaves room for one far off. The list doesn't record who chose a filter, so any
  that's on and lifts the dip by up to 0.1 dB counts. A bigger lift is your own choice, and doesn't.
  A wide dip within about two octaves of a null is filled in part, or not at all, unless by hand. A
  null of just one row counts, so a dense table that wasn't smoothed before export may get only cuts.
- **A notch under 3 dB deep rises with its valley,** by as much as "Most boost".
- **A filter's width goes by Q alone,** in the list, the grips and the least width of a boost. At
  48 kHz, a peak of "1.00 octaves" covers 0.7 at 10 kHz, and 0.4 at 16 kHz.
- **A preset replaces a pasted target.** Undo brings it back, until the page is reloaded.
- **The bass starts at the first point that's less than 2 dB under the target,** with "Level" at 0.0 dB, or at
  120 Hz if that's lower. One row of rumble is enough. If your range ends below there, it shrinks to one
  point, and the advice may then boost the roll-off.
- **The arrow keys on the closed "Gain step" list choose each step that they pass.** So from 0.1 to 1 dB the gains
  are rounded twice, and −6.7 becomes −6.0 where it would be −7.0. That takes two Undos.
- **A peak that's made a shelf gets a Q of 0.70,** and keeps that if it's made a peak again.
- **Escape clears the tick on "Keep my filters",** though it keeps the table.
- **A typed frequency or gain may have one decimal, and a Q two,** after a point and not a comma. So 31.25,
  0.707 and -6,3 are refused, and the page says only that they aren't valid.

## Known bugs

REVIEWS.md has the inputs, as bugs 7 and 8 of the second review.

- **A file that isn't UTF-8,** such as one in Windows-1252 or UTF-16, is refused as not being plain text.
  Paste its rows instead.
- **Pressing Tab during a drag** leaves the advice dimmed, and the move unsaved, until the next change.

## Where the brief was silent

- **How wide is a dip?** It's measured where it has risen 3 dB from its bottom, or halfway back to the
  target if that comes first. So a notch inside a broad valley is a narrow dip, and keeps that valley
  from being boosted. Ripple that's less than 2 dB under the target, and 3 dB under its sides, is
  never aimed at, but may rise along with a wide dip near it. Dips are looked for against the target, and
  also in the unsmoothed measurement with no target, where they have to rise the full 3 dB.
- **What if the whole table is no wider than your width?** With both ends cut off, and no side that
  rises 3 dB, it's a dip only if it's 2 dB or more under the target.
- **What does smoothing do to a dip?** It's off until you choose it. Then the measurement is drawn
  and scored smoothed. A dip that's narrow with smoothing off stays protected and hatched, even if
  smoothing blends it into a broad valley, so a ragged table may get only cuts. The smoothed curve's
  own narrow dips are protected and hatched as well, and there a dip has to be wider by the
  smoothing's own width to be boosted. Boosts are aimed by the smoothed curve, so ripple that it blends
  into a wide dip may rise with that dip.
- **Where is a dip's bottom, for the warning?** At the dip's lowest point against the target, or all
  along a flat floor. If it's narrow with no target, its own lowest point counts too. Under smoothing,
  both the table's and the smoothed curve's count. Lifts are compared to a thousandth of a decibel before
  they're rounded, so a warning may read "0.1 dB".
- **How narrow may a suggested boost be?** No narrower than a dip has to be to get one.
- **Why does a boost stop 0.1 dB short of "Most boost"?** That leaves room for the skirts of boosts
  elsewhere. A boost of your own that reaches the limit can keep any other from being suggested.
- **Why is there nothing to suggest?** No suggestion is gentler than 1 dB, so if no more than that is
  left of "Most boost", the page names that limit. Otherwise it points to the narrow dips, if any.
- **What isn't saved?** Undo's history, and a table that's still in its dialog, last until a reload.
  Escape keeps that table, and Cancel clears it. A browser that crashes may lose the last minute.
  If the saved work can't be read, the page shows the example, and says so until a change replaces it.

## Where the ticket on seats was silent

- **Does the gentler filter always come first?** It's weighed against the other fair filters, so one
  that helps the average more goes before it. It may differ in width or pitch too, and like any
  suggestion it's 1 dB or more.
- **Which seat is named?** Each one that the best of the turned-down filters would leave worse off. That
  reason is given in place of any other. A boost that a seat's null rules out is put down to the hatching.
- **When is a seat marked?** Whenever its error is higher at all, even if the two figures round alike.
- **What about a seat's frequencies that the others lack?** They aren't scored, but the seat is drawn
  there, and its narrow dips there are hatched and protected.
- **What about a narrow dip that the filters leave at one seat?** It's protected, though not hatched, as
  it would be with that seat alone.
- **How much is an octave in common?** It's 48 steps of the graph, with each table's ends at the nearest
  point, so it may be about 1% short.

## Where the ticket on gain steps was silent

- **What if "Most boost" is between two steps?** The volume cut has to stay within it, so it counts as the
  lower step. At 1 dB, 5.5 allows what 5.0 does, unless your own filters have taken the cut past it already.
  The slider itself still moves in tenths, as do the target's.
- **Why does a boost stop a whole step short of that?** It still leaves room for the skirts of others. A
  gentler one beside it may use most of the rest. If only 1 dB can be used, a boost may take it all.
- **Can a tiny boost cost a whole step of volume?** Yes. A combined curve that reaches 4.01 dB needs a cut of 5.
- **Does choosing a step keep the rules for suggestions?** No, it's a change of your own. Rounding may raise
  the error, make a seat worse, lift a narrow dip or pass "Most boost", and the page shows that as usual.
- **What about halfway at 0.1 dB?** A drag or a double-click that lands just between two tenths goes away
  from zero, as it always has.
- **Is listening always turned down by the cut that's shown?** At 48 kHz, yes. The player runs at that rate,
  where another rate's treble filters have a slightly different shape. It then cuts by more steps if the sound
  would otherwise distort. At 0.1 dB it takes just the cut that it needs, as it always has, which may be
  above or below the one that's shown.

## Stet's parts

The page uses the starter's look, data_table, code_view, undo, uploads, icons, dialog, toasts, tabs,
tooltips, shortcuts and range_slider. It leaves out these:

- zoomable, since a drag here moves a filter, and zooming a picture would carry off its axes.
- menus, since each choice is a short list of plain words, which a `<select>` does.
- data_table's grid and its cards for phones, since each row is a few live controls that fit in two
  lines.
- data_table for the seats, since each is just a name and one line, and tiles keep them near the graph.
