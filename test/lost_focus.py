#!/usr/bin/env python3
"""A race pauses when its window loses the focus, though it's still in view, and stays paused."""
from support.chromium import open_menu
from support.inputs import figures
from support.race import Race

with open_menu() as tab:
    tab.click("Race a friend")
    Race(tab).skip_to(100)
    stopped_at = figures(tab)
    for event in ["blur", "focus"]:
        tab.run(f"dispatchEvent(new FocusEvent({event!r}))")
        tab.run_frames(10)
        assert tab.says("Needle parked") and figures(tab) == stopped_at, event

    tab.click("Carry on")
    tab.run_frames()
    assert figures(tab) != stopped_at
