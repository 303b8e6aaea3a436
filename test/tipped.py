#!/usr/bin/env python3
"""On the page, each band shows its figure, and a tip is marked with one "Phew! +6" and a sound."""
from support.canvas import lettering
from support.chromium import open_menu
from support.race import DARE, LATE_DUCK, Race
from support.speakers import AUDIBLE

with open_menu("recorded_speakers.js") as tab:
    tab.resize(812, 300, pixel_ratio=2)
    tab.click("Race a friend")
    race = Race(tab, DARE)
    race.skip_to(LATE_DUCK - 100)
    for tick in race.frames(LATE_DUCK, every=10):
        figures = [line[:2] for line in lettering(tab, "^[0-9]$")]
        assert figures == [("6", "dark"), ("4", "dark"), ("2", "dark")], (tick, figures)
    assert lettering(tab, "Phew") == []

    # The words stand for 0.6 seconds, and have faded away after 1.1.
    for tick in race.frames(LATE_DUCK + 120, every=10, also=[LATE_DUCK + 1]):
        lines = lettering(tab, "Phew")
        assert lines == [("Phew! +6", "blue", "pale")], (tick, lines)
    race.skip_to(LATE_DUCK + 230)
    assert lettering(tab, "Phew") == []
    race.skip_to(2040)
    assert tab.says("Red delivers 12 fares, and Blue 16.")

    # The tip's bell rings on after the dive and red's gold fares have fallen silent.
    assert race.peak(LATE_DUCK + 114, LATE_DUCK + 120) > AUDIBLE, "the tip's bell can't be heard"
