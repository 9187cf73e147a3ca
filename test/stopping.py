#!/usr/bin/env python3
"""After Stop or "Pink noise", a song that was chosen earlier never starts."""
import itertools

from browser.chromium import open_site

# Each song is one tone, by which it's known.
SONGS = [500, 1000, 2000, 4000]


def what_plays(tab):
    levels, overall = tab.do("hear", SONGS)
    if overall is None:
        return "nothing"
    songs = [f"song {hertz}" for hertz, level in zip(SONGS, levels) if level > -10]
    return " and ".join(songs) or "pink noise"


def expect_last_wish(tab, steps):
    """Once all has loaded, what plays is whatever was asked for last."""
    tab.open_afresh()
    songs, wanted = iter(SONGS), "nothing"
    for step in steps:
        if step == "song":
            hertz = next(songs)
            tab.do("chooseSong", [hertz])
            wanted = f"song {hertz}"
        elif step == "button":
            label = tab.do("click", "Stop", "Pink noise")
            wanted = "nothing" if label == "Stop" else "pink noise"
        else:
            tab.do(step)

    tab.do("finishLoading")
    heard = what_plays(tab)
    assert heard == wanted, f"{steps}: {heard} plays, not {wanted}"


with open_site() as tab:
    expect_last_wish(tab, ["button", "song", "button"])

    # A song is chosen over noise, silence or another song, and then any two steps follow.
    for start in [["button"], [], ["song", "finishLoading"]]:
        for rest in itertools.product(["button", "song", "advanceLoading"], repeat=2):
            expect_last_wish(tab, [*start, "song", *rest])
