#!/usr/bin/env python3
"""The game can be heard unless it's muted. A page test can't hear, so this records the speakers."""
from support.chromium import open_menu

AUDIBLE = 0.03


def play(tab, frames):
    """Returns the times between which these frames can start a sound."""
    start = tab.run("now") + 100
    tab.run_frames(frames)
    return start, start + 100 * frames


with open_menu("recorded_speakers.js") as tab:
    tab.click("Race a friend")
    beats = [play(tab, frames) for frames in [6, 7, 7]]

    # The buses set off, snag, hoot and meet, and deliver their fares.
    tab.click("Mute")
    muted = play(tab, 120)
    assert tab.says("Red delivers")

    tab.click("Unmute")
    unmuted = play(tab, 20)

    for beat in beats:
        assert tab.run(f"peak{beat}") > AUDIBLE, "a beat of the countdown can't be heard"
    assert tab.run(f"peak{muted}") == 0, "there's sound after Mute"
    assert tab.run(f"peak{unmuted}") > AUDIBLE, "there's no sound after Unmute"
