#!/usr/bin/env python3
"""Letting go of Space doesn't press a button that the mouse is holding down."""
import contextlib

from support.chromium import open_menu
from support.inputs import BLUE, MUTE, RED, Key, Mouse, figures, is_muted, sides
from support.race import Race


@contextlib.contextmanager
def racing(rival):
    with open_menu() as tab:
        tab.resize(800, 450)
        tab.click(f"Race {rival}")
        yield tab, Race(tab), Key(tab, " ")


def play(race, *steps):
    for tick, step in steps:
        race.skip_to(tick)
        step()


with racing("a friend") as (tab, race, space):
    mouse = Mouse(tab, BLUE)
    play(race, (340, space.down), (344, mouse.down), (356, space.up), (364, mouse.up))
    race.skip_to(440)
    assert sides(tab) == ["back", "back"], sides(tab)

    # A snag would have spilled the fare, and broken the stitch.
    assert figures(tab) == ["2.5", "1", "0", "2.4", "1", "0"], figures(tab)

with racing("Mr Tack") as (tab, race, space):
    mouse = Mouse(tab, RED)
    play(race, (340, mouse.down))
    assert sides(tab) == ["back"]
    play(race, (550, space.down))
    assert sides(tab) == ["front"]
    play(race, (560, space.up), (570, mouse.up))
    race.skip_to(580)
    assert sides(tab) == ["front"]

with racing("Mr Tack") as (tab, race, space):
    mouse = Mouse(tab, MUTE)
    play(race, (20, mouse.down), (30, space.down), (40, space.up), (50, mouse.up))
    assert sides(tab) == ["back"] and is_muted(tab)
