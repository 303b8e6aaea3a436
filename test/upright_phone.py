#!/usr/bin/env python3
"""On an upright phone, both pennants can be read from the start of each race."""
from support.canvas import lettering, word_boxes
from support.chromium import open_menu


def expect_whole_pennants(tab):
    for line in [line for line in word_boxes(tab) if "WAY" in line["words"]]:
        assert line["size"] >= 10 and line["isInView"], line

        # The tails reach 4.8 times the letters' size from the middle of the words.
        middle, tail = (line["left"] + line["right"]) / 2, 4.8 * line["size"]
        assert tail < middle < 390 - tail, line


with open_menu() as tab:
    tab.add_touch_screen()
    tab.resize(390, 800, pixel_ratio=2)
    tab.click("Race Mr Tack")
    tab.run_until("right of way")
    assert tab.says("You have right of way, as you're going uphill. Mr Tack must give way!")

    pennants = [("RIGHT OF WAY", "dark", "gold"), ("GIVE WAY!", "pale", "dark")]
    for ledge, expected in [("Goat Meadow", pennants), ("Granny Knot Bend", pennants[::-1])]:
        tab.run_until(ledge)
        tab.run_until("right of way")
        assert lettering(tab, "WAY") == expected
        while tab.says("right of way"):
            expect_whole_pennants(tab)
            tab.run_frames()
