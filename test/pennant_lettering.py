#!/usr/bin/env python3
"""Each pennant shows its own words, in every frame until the buses meet."""
import itertools

from support.canvas import lettering
from support.chromium import open_menu

GOLD = ("RIGHT OF WAY", "dark", "gold")
DARK = ("GIVE WAY!", "pale", "dark")

# The pennants when each bus has right of way. Red's is the left one.
FROM_THE_LEFT = {"Red": [GOLD, DARK], "Blue": [DARK, GOLD]}

with open_menu() as tab:
    tab.resize(900, 400, pixel_ratio=2)
    tab.click("Race a friend")

    # Nobody presses, so the bus that's climbing has right of way, except that blue's head start
    # on the second ledge makes it snag a moment before red does.
    for ledge, turns in [("Goat Meadow", ["Red"]), ("Granny Knot Bend", ["Blue", "Red", "Blue"])]:
        tab.run_until("must give way!")
        assert tab.says(ledge)
        holders = []
        while not tab.says("is unpicked"):
            [holder] = [name for name in FROM_THE_LEFT if tab.says(f"{name} has right of way")]
            holders.append(holder)
            seen, expected = lettering(tab, "WAY"), FROM_THE_LEFT[holder]
            assert seen == expected, f"on {ledge}, the pennants read {seen}"
            tab.run_frames()
        assert [holder for holder, _ in itertools.groupby(holders)] == turns, (ledge, holders)
