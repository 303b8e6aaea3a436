#!/usr/bin/env python3
"""Each gain is on the screen, large enough to read and clear of all other words, in every frame."""
import itertools

from support.canvas import word_boxes
from support.chromium import open_menu
from support.race import DARE, Race, keys

# Each race has a moment at which all these gains are shown together.
RACES = [
    (DARE, ["+2", "+2", "+2", "Phew! +6"]),
    # Both buses are tipped, and then red takes the gold.
    (keys(red=[340, 550, 908, 953], blue=[340, 584, 899]), ["+2", "+2", "+2", "Phew! +2", "Phew! +6"]),
    # Blue is tipped, pops up under red, and is unpicked.
    (keys(red=[340, 550], blue=[340, 584, 936, 1001]), ["+2", "+2", "+2", "Phew! +6"]),
]


def are_apart(a, b):
    gap = 0.25 * min(a["size"], b["size"])
    is_beside = a["right"] + gap < b["left"] or b["right"] + gap < a["left"]
    return is_beside or a["bottom"] < b["top"] or b["bottom"] < a["top"]


for screen, (presses, busiest) in itertools.product([(390, 800), (1100, 380)], RACES):
    with open_menu() as tab:
        tab.resize(*screen)
        tab.click("Race a friend")
        race, shown = Race(tab, presses), []
        race.skip_to(0)
        for tick in race.frames(2000, every=20):
            lines = word_boxes(tab)
            gains = [line for line in lines if "+" in line["words"]]
            shown.append(sorted(gain["words"] for gain in gains))
            for gain in gains:
                assert gain["size"] >= 10 and gain["isInView"], (screen, tick, gain)
                for other in lines:
                    assert other is gain or are_apart(gain, other), (screen, tick, gain, other)

        assert busiest in shown, (screen, shown)
