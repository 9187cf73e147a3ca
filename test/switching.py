#!/usr/bin/env python3
"""A switch stays where it is on the screen when it's clicked."""
from browser.chromium import open_site
from browser.mouse import click, click_at, css, middle, on_target, resize, switches, use_table

# The second filter boosts this table's null, so switching it changes the warning, the advice, the
# figures and the settings. Some of those are above the list, and some below.
BOOM_AND_NULL = "20 75 / 40 75 / 60 87 / 90 75 / 194 75 / 200 55 / 206 75 / 20000 75"
SWITCH = "Filter 2 on"
NUMBER = css("tbody tr:nth-child(2) .dot")
SEAT = "Seat 2 on"


def start(tab, width, height):
    tab.open_afresh()
    resize(tab, width, height)
    use_table(tab, BOOM_AND_NULL)
    tab.do("click", "Add this filter")
    tab.do("click", "Add a peak")
    tab.do("type", "Filter 2 frequency", "200")
    tab.do("type", "Filter 2 gain", "4")


def scroll_to(tab, target, y):
    """Goes as far as the page lets it."""
    tab.run("top => scrollBy({ top, behavior: 'instant' })", middle(tab, target)[1] - y)
    tab.do("nextFrame")


def expect_still(tab, target, times, case):
    place = middle(tab, target)
    for _ in range(times):
        first, second = switches(tab)
        click_at(tab, *place)
        moved = [now - then for now, then in zip(middle(tab, target), place)]
        assert max(map(abs, moved)) < 0.1, f"{case}: {target} moved by {moved}"
        assert switches(tab) == [first, second if target == SEAT else not second], f"{case}: {target} gave {switches(tab)}"


with open_site() as tab:
    # The tall windows show the list from the page's top, or from its end.
    for width, height in [(1920, 1080), (1366, 768), (1100, 600), (900, 1400), (600, 2000), (390, 800), (320, 1500)]:
        start(tab, width, height)
        for y in [3, height / 2, height - 3]:
            for target in [SWITCH, NUMBER]:
                scroll_to(tab, target, y)
                expect_still(tab, target, 3, f"{width} × {height}, scrolled toward {y}")

    # The page needs a scroll bar only while the filter is on.
    start(tab, 1366, 768)
    resize(tab, 1920, 3000)
    resize(tab, 1920, round(on_target(tab, css(".app"), "it => it.offsetHeight")) - 5)
    expect_still(tab, SWITCH, 2, "a page that just fits")

    # Any room that was made to hold the switch goes with the next change.
    start(tab, 600, 2000)
    full_height = on_target(tab, css(".app"), "it => it.offsetHeight")
    expect_still(tab, SWITCH, 1, "the page's top")
    tab.do("click", "Undo")
    assert on_target(tab, css(".app"), "it => it.offsetHeight") == full_height, "a gap was left"

    # The press ends the typing of a gain, which takes the warning away before the click is over.
    for target in [SWITCH, NUMBER]:
        start(tab, 600, 2000)
        click(tab, "Filter 2 gain")
        on_target(tab, "Filter 2 gain", "it => it.select()")
        tab.call("Input.insertText", text="-4")
        scroll_to(tab, target, 2000)
        expect_still(tab, target, 2, "a gain that's still being typed")
        assert on_target(tab, css("#boost-warning"), "it => it.textContent") == "", "the gain was lost"

    # A seat's switch changes the advice, and the graph's title and legend.
    for width, height in [(1366, 768), (600, 2000), (390, 800)]:
        start(tab, width, height)
        use_table(tab, "20 75 / 20000 75", "Add as another seat")
        for y in [3, height - 3]:
            scroll_to(tab, SEAT, y)
            expect_still(tab, SEAT, 3, f"{width} × {height}, scrolled toward {y}")
