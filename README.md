# Equalizer Curve Fitter

This is a web page for taming a speaker that booms in a small room. You paste a table of its measured
loudness by frequency, and then drag filters, or take the page's suggestions, until it meets your
target. The page gives you the settings for your equalizer, with the overall volume cut that offsets any
boost. It runs in the browser with no server, and keeps your work there.

## Running it

It's written in Stet, whose pages are experimental, and it has been tried only in Chromium.

    stet run --watch        # serves the page at the address that it prints, and needs Node 22.15 or later
    stet test --scripts     # runs the tests, some of which need Chromium and Python 3.10
    stet prove              # proves the claims
    stet release --scripts  # writes the site to site/dist

## A first correction

The page opens on a made-up speaker. This table is of another, which booms at 60 Hz and sags at 1 kHz.

```
Hz     dB
20     75
40     75
60     87
90     75
500    75
1000   71
2000   75
20000  75
```

1. Click **Paste a table**, paste it, and click **Use as measurement**. The remaining error is 2.63 dB,
   and the advice is "Cut 12.3 dB at 60 Hz".
2. Click **Add this filter**. The error falls to 1.20 dB, and the advice is now "Boost 4.0 dB at 999 Hz".
3. Click **Add this filter** again. The error falls to 0.61 dB.
4. Click **Get settings**, and copy or download them. They also come in forms for Equalizer APO and for a
   spreadsheet.

```
Overall volume: -4.0 dB
1.  Peak          60.0 Hz -12.3 dB Q 3.93
2.  Peak         999.0 Hz   4.0 dB Q 1.93
```

With a real speaker, first say what your equipment can do, and set the limits on suggestions. You can
also add filters of your own, and listen to pink noise or a song with the filters and without.

## What is proved

The promises in SPEC.md are proved: the list is never too long for your equipment, switching a filter off is
the same as deleting it, and each suggestion reduces the error and spares the [narrow dips](#narrow-dips).

The sections below give the rules by subject. Those **in bold must always hold**, and say how much of them is
proved. Every other rule is at most tested.

The proofs stop at site/src/rules, so all that the page draws, plays, exports and saves is only tested,
as are its clicks, keys and Undo. A proof covers the calls that return, and not a panic. It speaks of the
graph's *points*, which are 48 to the octave, and not of your table's rows. It also takes some things as
given, and these are only tested: reading and resampling a table, the target, each filter's response and
its width in the bass, and that each width and step is what its label says. Smoothing is proved to be an
average, except near the graph's ends.

The scripts in test/ record what the built page plays in Chromium, and aim a real mouse at it. Plain
`stet test` leaves them out. Nobody has checked the sound by ear, or loaded the export into Equalizer APO.

## Tables

A table has a frequency and a loudness on each line, and may have headings. You can paste it or open a text
file. Each row is split at the first of these that gives both numbers: a tab, a semicolon, a comma with a
space after it, a space, or a comma.

- **Later columns don't change what's read,** apart from the third [known bug](#known-bugs). This is only tested.
- **The dialog names the first odd row if the rows don't all fill the same number of columns.** It's
  proved that a line is picked exactly when the counts differ. Counting them, and which line is picked,
  are only tested. If most rows are misread, the row that it names is sound.
- A misread row gets no warning if it has the usual count of columns, even if it lands under 20 Hz or past
  the graph's top. So check what the dialog says is covered.
- A quoted cell is one cell, whatever it holds. It takes in the lines below if the next quote ends a cell,
  though ditto marks don't.
- A bare comma is a decimal mark only if something else splits the row. So `20,75, 12` is 12 dB at 20.75 Hz,
  and `20, 75,12` is 75.12 dB at 20 Hz. But `31,5,72` and `31,5, n/a` are both 5 dB at 31 Hz.
- 1.000 Hz is a thousand only among decimal commas, and there 1,000 Hz is one. A single loudness such as
  `87,0` decides that for the whole table. No mark for thousands is safe from 100,000 Hz up.
- A space can't mark thousands. `1 000 72` is 0 dB at 1 Hz, and `1 000 ; 72` is skipped.
- A tab or a space at the start of a row is an indent, and not a blank frequency. Among spaces, "kHz" belongs
  to the number before it, so `20 75 kHz` is skipped.
- Cancel clears the dialog. Escape keeps its table, but clears the tick on "Keep my filters".

## The target, the range and the error

The target is set at the measurement's median level. Smoothing is off until you choose it, and the
measurement is then drawn and scored smoothed.

- **The error is the RMS distance from the target,** at the points in your range that the table covers. If the
  range misses the table, all of the table is scored. The sum of the squared misses is proved, and
  showing it as an RMS in decibels is only tested.
- **"Level" has no say in where a new measurement's range starts, and is kept.** This is proved.
- A new measurement moves the range's start to where its bass does. That's the first point that's less than
  2 dB under the target with "Level" at 0.0 dB, or 120 Hz if that's lower. One row of rumble is enough. If your
  range ends below there, it shrinks to one point, and the advice may then boost the roll-off.
- A table can be the target, which puts the target's sliders back to 0.0. A preset replaces that table.

## Filters

The filters are the Audio EQ Cookbook's peaks and shelves, up to 15 dB and a Q of 12. Equipment that defines
Q another way will give another curve.

- **The list never holds more filters than the equipment allows.** This is proved of every list. A filter
  that's off still counts, and the limit can't be lowered below the number in the list.
- **Switching a filter off gives exactly the same curve and volume cut as deleting it.** This is proved. So is
  that the combined curve is the sum of the filters that are on, and that switching, changing or deleting
  one leaves the others alone.
- A typed frequency or gain may have one decimal, and a Q two, after a point and not a comma. So 31.25, 0.707
  and -6,3 aren't rounded, and the page says only that they aren't valid. A gain past 15 dB is refused too.
- A peak that's made a shelf gets a Q of 0.70, and keeps that if it's made a peak again.
- A filter's width goes by Q alone, in the list, the grips and the least width of a boost. At 48 kHz, a peak
  of "1.00 octaves" covers 0.7 at 10 kHz, and 0.4 at 16 kHz.

## The gain step and the volume cut

"Gain step" says whether your equipment takes gains in tenths, halves or whole decibels. It starts at 0.1 dB,
and a new measurement keeps it. It doesn't affect frequencies, Q or the sliders.

- **Every filter's gain, and the overall volume, is a whole number of steps.** This is proved of every list,
  of each suggestion, of the volume cut and of the player's cut. The graph, the figures, the sound and the
  export all read that one list.
- **A gain is rounded to the nearest step, and halfway goes toward zero.** It's proved that choosing a step, or
  adding or changing a filter, does that and changes nothing else. That a drag or a double-click picks the
  nearest step is only tested. At 0.1 dB, one of those that lands halfway goes away from zero instead.
- **The volume cut offsets any boost.** It's proved that after the cut no point of the combined curve is
  above 0 dB, and that the cut is the highest boost that was found, rounded up to a step. So at 1 dB, a boost of
  4.01 dB costs 5. Finding crests between the points and past the graph's ends is only tested, and so is that
  the cut is no bigger than it has to be.
- Choosing a step rounds the filters that are off too, and one that rounds to 0.0 dB stays. It's a change of
  your own, so it may raise the error, make a seat worse, lift a narrow dip or pass "Most boost". A finer step
  doesn't bring the old gains back, but one Undo restores both them and the old step.
- The arrow keys on the closed list choose each step that they pass. So from 0.1 to 1 dB the gains are
  rounded twice, −6.7 becomes −6.0 where it would be −7.0, and going back takes two Undos.

## Suggestions

A search proposes filters, and each is checked against the rules before it's offered.

- **Each suggestion reduces the error, and keeps to "Most boost".** It's proved that it adds just the filter
  that it names, lowers the error, and doesn't take the volume cut past that limit, or further past it.
- **A boost is aimed at a wide dip.** It's proved to be centered in a dip of the corrected curve that's wider
  than your "Narrowest dip to boost", counting only what was measured, and never on a narrow ripple or its
  slope. That says nothing of how far it spreads, so a shelf also lifts treble that wasn't measured.
  Finding the point that's nearest to its center is only tested.
- **A useful filter isn't held back, if the search finds it.** A useful one keeps every rule for suggestions,
  and takes at least 0.02 dB off the error. It's proved that if one is proposed and the list has room, you get a
  suggestion. The search is only tested, so "Nothing more to suggest" doesn't prove that no filter would help.
- **The buttons keep those rules.** "Add this filter" checks its filter again, and is proved to add nothing
  that fails, and to give the list that the advice promised. "Add all that help" is proved to add only to the
  list's end, to lower the error if it adds anything, to keep to "Most boost", and to stop only when no
  suggestion is left. The compiler checks that their panel calls `Bank.add` in no other way.
- No suggestion is gentler than 1 dB, and no boost is narrower than a dip has to be to get one.
- A "Most boost" that's between two steps counts as the lower one, unless your own filters have taken the cut
  past that already. So at 1 dB, 5.5 allows what 5.0 does.
- A boost stops one step short of "Most boost", to leave room for the skirts of others, and a gentler one
  beside it may use most of the rest. If only 1 dB can be used, a boost may take it all. A boost of your own
  that reaches the limit can keep any other from being suggested.
- When there's nothing to suggest, the page names any seats that stood in the way. Failing that, it names "Most
  boost" if no more than 1 dB of that is left, or else it points to the narrow dips, if there are any.

## Narrow dips

A narrow dip, or null, is usually a reflection that cancels the direct sound, so a boost there strains the
speaker and fills nothing. A dip is narrow if it's no wider than your "Narrowest dip to boost". It's measured
where it has risen 3 dB from its bottom, or halfway back to the target if that comes first. So a notch in a
broad valley is a narrow dip, and keeps that valley from being boosted.

Narrow dips are looked for in the average and in every seat that's on, in three forms. The first is the
unsmoothed rows against the target, so a dense or ragged table may get only cuts, whatever the smoothing. The
second is those rows with no target, where a dip has to rise the full 3 dB. The third is the smoothed curve,
which boosts are aimed by, and there the smoothing's own width is added to yours.

A table that begins or ends anywhere from 100 Hz to 10 kHz cuts off a dip there, which is narrow if its
measured part is. The foot of a boom counts too, since it can't be told from a notch. A table that's cut off at
both ends, is no wider than your width and has no side that rises 3 dB is a dip only if it's 2 dB or more under
the target.

Three things aren't narrow dips, so they aren't hatched, and may rise with a wide dip by as much as "Most
boost". One is ripple that's less than 2 dB under the target and 3 dB under its sides. Another is a notch under
3 dB deep in a valley. The last is a table's end below 100 Hz or above 10 kHz, which counts as a roll-off even
if the table stops in a null there.

- **Suggestions never boost a narrow dip.** It's proved that suggestions taken one after another lift its
  bottom by no more than 0.1 dB in all. That can't be zero, since a filter's skirts reach every frequency. A
  dip that only the filters leave, in the average or at a seat, isn't hatched, but gets at most 0.1 dB from each.
- **No target hides one.** It's proved that a dip is narrow if the unsmoothed measurement itself rises 3 dB from
  it on both sides within your width, or on one side where the table cuts off the other. Finding the table's
  ends, and the quietest and loudest rows at each point, is only tested.
- **Narrow dips are hatched.** It's proved that the bottom of each is in a stretch to be hatched. How far
  those stretches reach is only tested.
- **A warning shows exactly when the list lifts a hatched dip's bottom by more than 0.1 dB.** This is proved.
  So is that it names the greatest lift, and the lowest frequency on a tie, and that the dip is hatched. That
  every hatched stretch has a bottom is only tested. The warning changes and blocks nothing.
- A dip's bottom is its lowest point, or all of a flat floor, in each form in which it's narrow. Lifts are
  compared to a thousandth of a decibel before they're rounded, so a warning may read "0.1 dB".
- Each suggestion may use three quarters of what's left of a dip's 0.1 dB, so that a boost close by leaves room
  for one far off. Any filter that's on and lifts the dip by up to 0.1 dB counts against that, but a bigger lift
  is your own choice, and doesn't. A wide dip within about two octaves of a null is filled in part, or not at all.

## Seats

A room's bass changes from seat to seat, so you can fit one list of filters to several measurements. Use the
first as the measurement. Then paste each of the others and choose "Add as another seat", which keeps your
filters, target, limits and range. "Use as measurement" replaces all the seats, and the opening example
has no seat list.

- **There are never more than eight seats, and at least one is on.** This is proved of every project, and so is
  that switching or deleting one leaves the others alone.
- **A seat is refused if it and all the others, on or off, would have less than an octave in common.** It's proved
  exactly when one is refused. Each table's ends go to the nearest point, so the octave may be about 1% short.
- **The page draws, scores and corrects the plain mean of the seats that are on.** It's proved to cover just
  the points that they all do, and to be the mean of their decibels there, rounded down to a thousandth. One seat's
  is proved to be that seat itself. Where its ends cut off a dip is only tested, as is that the order doesn't matter.
- **Switching a seat off gives exactly the same curves, figures and suggestions as deleting it.** It's proved that
  the average, each seat's curve, their targets, the scored range and the advice all come out identical.
- **No suggestion leaves a seat worse off than with no filters.** If your own filters already have, it makes that
  seat no worse. This is proved for each seat that's on. So is that, with nothing to suggest, the page names seats
  exactly when this rule alone turned down one of the search's filters. Which names it gives is only tested.
- A seat may give back some of what it has gained, and your own filters are never blocked.
- If the best filter is unfair to a seat, you get the fair one that helps the average most, which may be gentler
  or differ in width or pitch. If there's none, the page names each seat that the best one would leave worse off.
  A boost that a seat's null rules out is put down to the hatching instead.
- A seat is scored as if it had been pasted alone, so its overall loudness doesn't count, but at the average's
  points. Where the others weren't measured it isn't scored, though it's drawn and its narrow dips count.
- Each seat is drawn faintly behind the average, shifted so that its own target lies on the average's.
- The seat list gives each one's error with the filters and without. It marks a seat whose error is higher at
  all, even if the two figures round alike.

## The mouse and the keys

- **A click adds or switches only what it was aimed at.** This is only tested. The second click of a double-click
  is ignored if it lands on another control than the first, or on "Add this filter", the graph's suggestion or a
  row's delete button. So a double-click adds a peak only if both clicks are on the empty graph.
- A filter's or a seat's switch stays where it is on the screen when you click it. That may leave a gap at the
  page's top or end until the next change.
- Dragging a dot moves its filter, and dragging a side grip sets its width. Escape cancels a drag.
- On a dot, the arrow keys move it, and go further with Shift. Up and down go by one gain step, or by 1 dB with
  Shift. Page Up, Page Down and the wheel change its width, Enter or the space bar switches it, and Delete or
  Backspace deletes it.
- On the graph itself, the left and right arrow keys read out each point.
- Ctrl+Z undoes any change, and Ctrl+Y or Ctrl+Shift+Z redoes it.

## Listening

- **The volume cut always applies,** with the filters or without. It's proved that at a sample rate of 48 kHz
  the player's cut is the one that's shown. That it's applied is only tested.
- The player always runs at 48 kHz. So at 44.1 or 96 kHz a treble filter's shape can differ from the graph's, and
  so can the cut. At a step of 0.1 dB the player takes just the cut that it needs, which may be above or below the
  one that's shown. At a coarser step it takes the one that's shown, or more if the sound would distort.
- Stop and "Pink noise" also drop a song that's still loading.

## Saved work

- **Work that an earlier version saved still opens.** This is only tested. A project with no seats opens as one
  seat, and one with no gain step opens at 0.1 dB. A table with no record of its exact ends has them at the
  graph's nearest points, or within about 1%.
- Everything that you set is saved, except Undo's history and a table that's still in its dialog, which last
  until a reload. A browser that crashes may lose the last minute.
- If the saved work can't be read, the page shows the example, and says so until a change replaces it.

## Known bugs

Rows are separated here by slashes.

1. A text file that isn't UTF-8 is refused with "That file isn't plain text." To see it, save `20;75 / 60;87 /
   20000;75` as UTF-16, or as Windows-1252 under the heading `Hz;dB;Phase [°]`, and choose "Open a file". Pasting
   the rows works.
2. Pressing Tab during a drag leaves the advice dimmed and "Add this filter" disabled until the next change. The move
   isn't saved until then, or until you leave the page. To see it, add two peaks at different frequencies, drag the
   first one's dot, press Tab, move a little further, and let go.
3. Where a comma and a tab together separate the columns, a comma inside a number may be misread. In
   `20,<tab>75 / 500,<tab>75 / "1,000",<tab>75`, the last row is taken for 1 Hz, with no warning.

## The code

site/src/rules has the rules, with no vars or views, and project.stet is the place to start. A table is read by
readings.stet. narrow_dips.stet says which dips count, and vetting.stet checks each suggestion. search.stet and
tactics.stet only propose filters, so they're safe to tune. session.stet holds the open project, and graph/ and
panels/ draw it. The tests share helpers.tests, tables.tests and rooms.tests, and those of the page screen.tests.

The page uses the starter's look, and Stet's data_table, code_view, undo, uploads, icons, dialog, toasts, tabs,
tooltips, shortcuts and range_slider. It leaves out zoomable, since a drag here moves a filter and zooming would
carry off the axes. It leaves out menus, since a `<select>` does for a short list of plain words. The filter
list skips data_table's grid and its cards for phones, since each row is a few live controls that fit in two
lines. The seats are tiles, since each is just a name and one line, and that keeps them near the graph.
