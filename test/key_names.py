#!/usr/bin/env python3
"""The dive buttons name no keys on a touch screen, even one that says it can hover, as some phones do."""
from support.chromium import open_menu

# These are Chromium's own numbers.
FINGER, MOUSE, HOVERS = 2, 4, 2

for main, present in [(MOUSE, MOUSE), (FINGER, FINGER), (MOUSE, MOUSE | FINGER)]:
    device = f"primaryPointerType={main},availablePointerTypes={present}"
    device += f",primaryHoverType={HOVERS},availableHoverTypes={HOVERS}"
    with open_menu(flags=[f"--blink-settings={device}"]) as tab:
        tab.click("Race Mr Tack")
        tab.run_until("Dive")
        assert tab.says("Space") == (present == MOUSE), device
