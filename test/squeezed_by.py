#!/usr/bin/env python3
"""On the page, a squeeze is marked with one "Squeezed by!" and a sound, and costs no fares."""
from support.canvas import lettering
from support.chromium import open_menu
from support.race import TICK_MS, Race, keys
from support.speakers import AUDIBLE

# The ticks and keys of the faultless driver and the laggard, from site/src/rules/racing.tests.
PRESSES = keys(red=[101, 329, 668, 896, 1600, 1845], blue=[453, 1490, 1814, 2058])
SQUEEZE, FINISH = 1206, 2159

with open_menu("recorded_speakers.js") as tab:
    tab.click("Race a friend")
    tab.run_until("The Tangle")
    tab.run_until("Red delivers")
    tab.run_until("Needle's Eye", frame_ms=TICK_MS)
    tab.resize(812, 300, pixel_ratio=2)
    race = Race(tab, PRESSES)

    # With longer frames, the last fare's chime would start later, and run into the squeeze.
    frames = race.frames(FINISH, every=10, also=[SQUEEZE - 1, SQUEEZE])
    shown = {tick: lettering(tab, "Squeezed") for tick in frames}

    assert tab.says("Red delivers 18 fares, and Blue 2.")

    # The words stand for 0.6 seconds, and have faded away after 1.1.
    for tick, lines in shown.items():
        if SQUEEZE <= tick < SQUEEZE + 120:
            assert lines == [("Squeezed by!", "red", "pale")], (tick, lines)
        assert len(lines) == (1 if SQUEEZE <= tick < SQUEEZE + 220 else 0), (tick, lines)

    assert race.peak(SQUEEZE - 4, SQUEEZE) == 0, "something else can be heard"
    assert race.peak(SQUEEZE, SQUEEZE + 20) > AUDIBLE, "the squeeze can't be heard"
