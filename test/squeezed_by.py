#!/usr/bin/env python3
"""On the page, a squeeze is marked with one "Squeezed by!" and a sound, and costs no fares."""
import itertools

from support.chromium import open_menu
from support.looking import lettering

# The ticks and keys of the faultless driver and the laggard, from site/src/rules/squeezing.tests.
PRESSES = {tick: "a" for tick in [101, 329, 668, 896, 1600, 1845]}
PRESSES |= {tick: "l" for tick in [453, 1490, 1814, 2058]}
COUNTDOWN, SQUEEZE, FINISH = -420, 1206, 2159
TICK_MS = 5

with open_menu("reading.js", "hearing.js") as tab:
    tab.click("Race a friend")
    tab.run_until("The Tangle")
    tab.run_until("Red delivers")
    tab.run_until("Needle's Eye", frame_ms=TICK_MS)
    tab.resize(812, 300, pixel_ratio=2)
    squeeze_ms = tab.run("now") + (SQUEEZE - COUNTDOWN) * TICK_MS

    # With longer frames, the last fare's chime would start later, and run into the squeeze.
    shown = {}
    frames = sorted({*range(COUNTDOWN, FINISH, 10), *PRESSES, SQUEEZE - 1, SQUEEZE, FINISH})
    for last, tick in itertools.pairwise(frames):
        tab.run(f"runFrames(1, {(tick - last) * TICK_MS})")
        shown[tick] = lettering(tab, "Squeezed")
        if tick in PRESSES:
            tab.call("Input.dispatchKeyEvent", type="keyDown", key=PRESSES[tick])

    assert tab.says("Red delivers 18 fares, and Blue 2.")

    # The words stand for 0.6 seconds, and have faded away after 1.1.
    for tick, lines in shown.items():
        if SQUEEZE <= tick < SQUEEZE + 120:
            assert lines == [("Squeezed by!", "red", "pale")], (tick, lines)
        assert len(lines) == (1 if SQUEEZE <= tick < SQUEEZE + 220 else 0), (tick, lines)

    assert tab.run(f"peak({squeeze_ms - 20}, {squeeze_ms})") == 0, "something else can be heard"
    assert tab.run(f"peak({squeeze_ms}, {squeeze_ms + 100})") > 0.03, "the squeeze can't be heard"
