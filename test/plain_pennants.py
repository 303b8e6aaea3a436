#!/usr/bin/env python3
"""Whenever pennants fly in a race, they're whole, uncovered and by their own buses, with the crown
on the gold one. Each ledge is raced on a different screen, with presses at random."""
import itertools
import random

from support.chromium import open_menu
from support.flying import RIVAL, faults, stitches_past
from support.inputs import KEYS, Key

# With motion reduced, the camera stays far off, and so a phone's pennants are at their largest.
SCREENS = [
    (1280, 720, False), (390, 800, False), (568, 320, False),
    (320, 568, True), (390, 700, True), (844, 390, True),
]


def watch_race(tab, chance, first_across, screen):
    """One bus crosses with right of way, and then follows its rival through the cloth."""
    tab.run_until("right of way")
    follows_at, seen = chance.uniform(1.0, 2.2), set()
    while tab.says("right of way"):
        holder = "red" if tab.says("Red has right of way") else "blue"
        is_warned, sight = tab.says("must give way"), tab.run("sight()")
        found, past = faults(sight, holder, is_warned), stitches_past(sight)
        assert found == [], (screen, f"red is {past:.1f} stitches past blue", found)
        seen.add((holder, is_warned, past > 1))

        # The first rockfalls are left to snag the buses, since that throws up fluff and words.
        if past < -12:
            presser = chance.choice([*KEYS, *[None] * 20]) if past > -30 else None
        elif past < -6:
            presser = None if holder == first_across else holder
        elif is_warned:
            presser = RIVAL[holder] if past < 0 else None
        else:
            presser = holder if past > follows_at else None
        if presser:
            Key(tab, KEYS[presser]).press()
        tab.run_frames(ms=100 if past < -5 or is_warned else 40)
    return seen


with open_menu("pennant_shapes.js") as tab:
    tab.click("Race a friend")
    chance, seen = random.Random(12), set()
    for ledge, (width, height, is_still) in enumerate(SCREENS, 1):
        tab.resize(320, 320)
        tab.run_until(f"{ledge} of 6")
        tab.resize(width, height)
        tab.set_reduced_motion(is_still)
        seen |= watch_race(tab, chance, "red" if ledge % 2 else "blue", (width, height))

    # Each bus has had right of way, on the same side and not, before and after crossing.
    assert seen == {*itertools.product(KEYS, [False, True], [False, True])}, seen
