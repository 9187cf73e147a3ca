#!/usr/bin/env python3
"""Whatever a first click brings under the pointer, the second adds and switches no filter there."""
from browser.chromium import open_site
from browser.mouse import click, css, offer_table, resize, switches, use_table

THREE_BOOMS = "20 75 / 40 75 / 60 87 / 90 75 / 300 75 / 400 83 / 550 75 / 3000 75 / 4000 81 / 5500 75 / 20000 75"

EMPTY_GRAPH = css(".speaker-lane .lane")
MARKER = css(".invitation text:last-child")
NUMBER = css(".switch .dot")
DIALOG_BUTTONS = ["Use as measurement", "Add as another seat", "Use as target", "Cancel"]
ADD_OR_SWITCH = [EMPTY_GRAPH, MARKER, "Add this filter", "Add all that help", "Add a peak", "Filter 1 on", NUMBER]


def start(tab):
    tab.open_afresh()
    use_table(tab, THREE_BOOMS)
    for _ in range(2):
        tab.do("click", "Add a high shelf")


with open_site() as tab:
    tab.open_afresh()
    resize(tab, 1366, 768)
    for first in [*DIALOG_BUTTONS, "Get settings", "Undo", "Delete filter 2", css(".handle"), css("h1"), MARKER, "Add this filter"]:
        start(tab)
        if first in DIALOG_BUTTONS:
            offer_table(tab, THREE_BOOMS.replace("87", "77"))
            click(tab, css("dialog [type=checkbox]"))

        click(tab, first)
        wanted = switches(tab)

        # The mouse is moved in place of the page, so that no window size has to be found for each pair.
        for second in ADD_OR_SWITCH:
            click(tab, second, count=2)
            assert switches(tab) == wanted, f"{first}, then {second}: {switches(tab)}, not {wanted}"

    # A double click that stays on one thing is meant for it.
    for target, wanted in [(EMPTY_GRAPH, 3), ("Add a peak", 4), ("Filter 1 on", 2), (NUMBER, 2)]:
        start(tab)
        for count in [1, 2]:
            click(tab, target, count)
        assert switches(tab) == [True] * wanted, f"{target} twice: {switches(tab)}"
