# Equalizer Curve Fitter

A web page for taming a boomy speaker. Paste its measured response, drag filters until it meets your
target, and copy the settings with the volume cut that they need. It runs in the browser with no
server, and keeps your work there.

It's written in Stet, whose pages are experimental. It has been tried only in Chromium.

    stet run --watch    # serves the page, and needs Node 22.15 or later
    stet test           # runs the tests, some of which need Chromium
    stet prove          # proves the claims
    stet release        # writes the site to site/dist

## Using it

The page opens on a made-up example.

1. **Paste a table** with a frequency and a loudness on each line, or open a text file. Tabs, spaces,
   commas, semicolons, decimal commas and headings are understood. A table can also be your target.
2. **Set your limits:** how many filters your equipment has, the narrowest dip to boost, the most
   boost, and the range to correct. A new measurement moves the range's start to where its bass does.
3. **Add filters.** Take the suggestion, or double-click the graph. Drag a dot to move its filter and
   a side grip to set its width, or type in the list.
4. **Listen** to pink noise or a song, with the filters and without.
5. **Copy the settings** as a plain list, for Equalizer APO, or for a spreadsheet.

On a dot, the arrow keys move it (further with Shift), Page Up, Page Down and the wheel change its
width, Enter switches it, and Delete deletes it. Escape cancels a drag, and Ctrl+Z undoes.

The filters are the Audio EQ Cookbook's peaks and shelves, up to 15 dB and a Q of 12. Equipment that
defines Q another way will give another curve. Curves are sampled 48 times an octave. The target is
set at the measurement's median level, and the error is the RMS distance from it within the range.

## The rules, and what's proved

The rules are in site/src/rules, which has no vars or views. A proof covers the calls that return,
and not a panic.

- **The list never holds more filters than the equipment allows.** This is proved of every list. A
  filter that's off still counts, and the limit can't be lowered below the number in the list.
- **Switching a filter off gives exactly the same curve as deleting it.** This is proved, and so is
  that the combined curve is the sum of the filters that are on.
- **Each suggestion reduces the measured error.** A search proposes filters, and each is checked
  before it's offered. It's proved that whatever passes adds one filter and lowers the error, and
  doesn't take the volume cut past your most boost, or further past it.
- **Suggestions never boost a dip narrower than the chosen width.** That's checked on every
  suggestion too. It's proved that, whatever the smoothing, no suggestion lifts the bottom of a narrow
  dip of your table by more than 0.1 dB. It can't be zero, since a filter's skirts reach every
  frequency. The same is proved of the smoothed curve's narrow dips, and of those that earlier filters
  leave in it, and a boost is proved to be centered in a dip of that curve that's wide enough. The
  suggestions share that 0.1 dB, however many are taken.
  That they do is only tested, as are the hatching and the extra width that smoothing asks for.
- **The volume cut offsets any boost.** It's proved that after the cut no point of the combined curve
  is above 0 dB. Finding crests between those points, and past the graph's ends, is only tested.

These are **only tested**: each filter's response, against the cookbook's formulas; the formula for
the error; that the search finds useful filters; reading, resampling and smoothing a table; the
target; the exported text; and all that the page draws and does, including saving and undo. For
listening, the coefficients and the buttons are tested, but nobody has checked the sound by ear. The
exported file hasn't been loaded into Equalizer APO itself.

## Where the brief was silent

- **How wide is a dip?** It's measured where it has risen 3 dB from its bottom, or halfway back to the
  target if that comes first. So a notch inside a broad valley is a narrow dip, and keeps that valley
  from being boosted. Ripple that's less than 2 dB under the target, and 3 dB under its sides, is
  never aimed at, but may rise along with a wide dip near it.
- **What does smoothing do to that?** It's off until you choose it. Then the measurement is drawn
  and scored smoothed. A dip that's narrow with smoothing off stays protected and hatched, even if
  smoothing blends it into a broad valley, so a ragged table may get only cuts. The smoothed curve's
  own narrow dips are protected and hatched as well, and there a dip has to be wider by the
  smoothing's own width to be boosted. Boosts are aimed by the smoothed curve, so ripple that it blends
  into a wide dip may rise with that dip.
- **How far may a narrow dip rise?** By 0.1 dB, for all the suggestions together. Each may use three
  quarters of what's left, so that a boost close by leaves room for one far off. A wide dip near a null
  may therefore be filled only a little. The list doesn't record who chose a filter, so any that's on
  and lifts the dip by up to 0.1 dB counts. A bigger lift is your own choice, and doesn't.
- **Why is there nothing to suggest?** No suggestion is gentler than 1 dB, so if "Most boost" is
  from 0.0 to 1.0 dB, the page names that limit. Otherwise it points to the narrow dips, if any.

## Stet's parts

The page uses the starter's look, data_table, code_view, undo, uploads, icons, dialog, toasts, tabs,
tooltips, shortcuts and range_slider. It leaves out these:

- zoomable, since a drag here moves a filter, and zooming a picture would carry off its axes.
- menus, since each choice is a short list of plain words, which a `<select>` does.
- data_table's grid and its cards for phones, since each row is a few live controls that fit in two
  lines.
