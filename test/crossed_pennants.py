#!/usr/bin/env python3
"""In a wait after the buses have crossed, each pennant can be read, and is by its own bus."""
import itertools

from support.canvas import lettering
from support.chromium import open_menu
from support.flying import DARK, GOLD, RIVAL, faults, stitches_past
from support.race import Race, keys

# The presses, a tick of the wait, how far past red is, who has right of way, and the unpicking.
WAITS = [
    (keys(red=[340, 550, 1055], blue=[340, 584, 936]), 1115, 3.3, "blue", 1176),
    (keys(red=[340, 550, 930], blue=[340, 584, 1045]), 1100, 2.5, "red", 1166),
]

for screen, wait in itertools.product([(1280, 720), (390, 800)], WAITS):
    presses, tick, past, holder, unpicking = wait
    with open_menu("pennant_shapes.js") as tab:
        tab.resize(*screen, pixel_ratio=2 if screen[0] < 500 else 1)
        tab.click("Race a friend")
        race = Race(tab, presses)
        race.skip_to(tick)
        sight = tab.run("sight()")
        assert round(stitches_past(sight), 1) == past, stitches_past(sight)
        assert faults(sight, holder) == [], (screen, tick, faults(sight, holder))

        # Blue is now the bus on the left.
        pennants = [(GOLD, "dark", "gold"), (DARK, "pale", "dark")]
        assert lettering(tab, "WAY") == (pennants if holder == "blue" else pennants[::-1])

        race.skip_to(unpicking - 1)
        assert not tab.says("is unpicked")
        race.skip_to(unpicking)
        assert tab.says(f"{RIVAL[holder].title()} is unpicked")
