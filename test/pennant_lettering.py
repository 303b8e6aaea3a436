#!/usr/bin/env python3
"""Each pennant shows its own words, in every frame until the buses meet."""
from support.chromium import open_menu
from support.looking import lettering

GOLD = ("RIGHT OF WAY", "dark", "gold")
DARK = ("GIVE WAY!", "pale", "dark")

with open_menu("reading.js") as tab:
    tab.resize(900, 400, pixel_ratio=2)
    tab.click("Race a friend")

    # Nobody presses, so the bus that's climbing has right of way. Red's pennant is the left one.
    for ledge, expected in [("Goat Meadow", [GOLD, DARK]), ("Granny Knot Bend", [DARK, GOLD])]:
        tab.run_until("must give way!")
        assert tab.says(ledge)
        while not tab.says("is unpicked"):
            seen = lettering(tab, "WAY")
            assert seen == expected, f"on {ledge}, the pennants read {seen}"
            tab.run("runFrames(1, 100)")
