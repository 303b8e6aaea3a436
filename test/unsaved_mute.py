#!/usr/bin/env python3
"""Where the browser won't keep the setting, Mute still works, and no notice covers the buttons."""
from support.chromium import open_menu
from support.hands import BLUE, RED, Finger, is_muted, sides
from support.racing import Race

with open_menu("hearing.js", "refusing.js") as tab:
    tab.call("Emulation.setTouchEmulationEnabled", enabled=True)
    tab.resize(390, 700, pixel_ratio=1)
    tab.click("Race a friend")
    race = Race(tab)
    race.skip_to(200)
    tab.click("Mute")
    race.skip_to(300)
    assert is_muted(tab) and not tab.says("couldn't be saved")

    for finger in [Finger(tab, RED), Finger(tab, BLUE)]:
        finger.down()
        finger.up()
    assert sides(tab) == ["back", "back"]

    race.skip_to(1200)
    assert race.peak(0, 200) > 0.03 and race.peak(220, 1200) == 0
