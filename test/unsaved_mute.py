#!/usr/bin/env python3
"""Where the browser won't keep the setting, Mute still works, and no notice covers the buttons."""
from support.chromium import open_menu
from support.inputs import BLUE, RED, Finger, is_muted, sides
from support.race import Race

with open_menu("recorded_speakers.js", "blocked_storage.js") as tab:
    tab.add_touch_screen()
    tab.resize(390, 700)
    tab.click("Race a friend")
    race = Race(tab)
    race.skip_to(200)
    tab.click("Mute")
    race.skip_to(300)
    assert is_muted(tab) and not tab.says("couldn't be saved")

    for button in [RED, BLUE]:
        Finger(tab, button).press()
    assert sides(tab) == ["back", "back"]

    race.skip_to(1200)
    assert race.peak(0, 200) > 0.03 and race.peak(220, 1200) == 0
