#!/usr/bin/env python3
"""On the page, a rethreading is marked with one "Rethreaded!" and a sound."""
from support.canvas import lettering
from support.chromium import open_menu
from support.race import Race
from support.speakers import AUDIBLE

# Nobody presses, so blue is unpicked in tick 1003.
RETHREADING = 1203

with open_menu("recorded_speakers.js") as tab:
    tab.resize(812, 300, pixel_ratio=2)
    tab.click("Race a friend")
    race = Race(tab)
    race.skip_to(RETHREADING - 1)
    assert lettering(tab, "Rethreaded") == []
    for tick in race.frames(RETHREADING + 120, every=10, also=[RETHREADING]):
        lines = lettering(tab, "Rethreaded")
        assert lines == [("Rethreaded!", "blue", "pale")], (tick, lines)

    assert race.peak(RETHREADING - 4, RETHREADING) == 0, "something else can be heard"
    assert race.peak(RETHREADING, RETHREADING + 10) > AUDIBLE, "the rethreading can't be heard"
