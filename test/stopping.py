#!/usr/bin/env python3
"""After Stop or "Pink noise", a song that was chosen earlier never starts."""
from browser.chromium import open_site

with open_site() as tab:
    tab.open_afresh()
    tab.do("click", "Pink noise")
    tab.do("chooseSong", [1000])
    tab.do("click", "Stop")
    tab.do("finishLoading")
    _, level = tab.do("hear", [])
    assert level is None, f"something plays after Stop, at {level} dB"
