#!/usr/bin/env python3
"""What's played always has the volume cut, and has the filters just when "With filters" is on."""
import itertools

from browser.chromium import open_site

TONES = [100, 1000]


def add_peak(tab, number, hertz, gain):
    tab.do("click", "Add a peak")
    for field, text in [("frequency", hertz), ("gain", gain), ("Q", "1.41")]:
        tab.do("type", f"Filter {number} {field}", text)


def take(tab, step):
    match step:
        case "song":
            tab.do("chooseSong", TONES)
            tab.do("finishLoading")
        case "boost":
            add_peak(tab, 1, "1000", "6.0")
        case "cut":
            add_peak(tab, 2, "100", "-4.0")
        case "two boosts":
            add_peak(tab, 1, "100", "4.0")
            add_peak(tab, 2, "200", "4.0")
        case "half" | "whole":
            tab.do("type", "Gain step", step)
        case _:
            tab.do("click", step)


def hear(tab, steps):
    tab.open_afresh()
    for step in steps:
        take(tab, step)
    return tab.do("hear", TONES)


def expect_tones(tab, steps, wanted):
    heard, _ = hear(tab, steps)
    for level, goal in zip(heard, wanted):
        assert level is not None and abs(level - goal) <= 0.1, f"{steps}: {heard}, not {wanted}"


with open_site() as tab:
    # It makes no difference what's changed before the song starts, and what while it plays.
    for steps in itertools.permutations(["boost", "song"]):
        expect_tones(tab, steps, [-6.0, 0.0])
    for steps in itertools.permutations(["boost", "song", "With filters"]):
        expect_tones(tab, steps, [-6.0, -6.0])
    expect_tones(tab, ["boost", "song", "With filters", "With filters"], [-6.0, 0.0])

    # Every filter that's on is heard, and no other.
    expect_tones(tab, ["song", "boost", "cut"], [-10.0, 0.0])
    expect_tones(tab, ["song", "boost", "cut", "Filter 1 on"], [-4.0, 0.0])
    expect_tones(tab, ["boost", "song", "Delete all"], [0.0, 0.0])

    # The volume cut is in the equipment's steps, even if they're chosen while the song plays.
    bypassed = ["two boosts", "song", "With filters"]
    expect_tones(tab, bypassed, [-4.8, -4.8])
    expect_tones(tab, [*bypassed, "half"], [-5.0, -5.0])
    expect_tones(tab, ["whole", *bypassed], [-5.0, -5.0])
    expect_tones(tab, ["whole", *bypassed, "Filter 2 on"], [-4.0, -4.0])

    _, plain_noise = hear(tab, ["Pink noise"])
    _, cut_noise = hear(tab, ["boost", "With filters", "Pink noise"])
    assert abs(cut_noise - plain_noise + 6.0) <= 0.1, f"noise: {cut_noise}, from {plain_noise}"
