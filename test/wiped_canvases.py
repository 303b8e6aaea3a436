#!/usr/bin/env python3
"""When a browser's graphics are reset, it wipes every canvas. The picture has to come back.

A page test can't wipe a canvas, so this drives the built site in Chromium, a frame at a time.
"""
from support.canvas import picture
from support.chromium import open_menu


def expect_picture_back(tab, moment):
    tab.run_frames(2, ms=0)
    before = picture(tab)
    assert tab.run("wipe().then(picture)") != before, f"there was no picture of {moment}"
    tab.run_frames(2, ms=0)
    assert picture(tab) == before, f"the picture of {moment} didn't come back"


with open_menu("graphics_reset.js") as tab:
    expect_picture_back(tab, "the menu")
    tab.click("Race a friend")
    tab.run_frames(40)
    expect_picture_back(tab, "a race")
    tab.click("Pause")
    expect_picture_back(tab, "a paused race")
    tab.click("Carry on")
    tab.run_frames(1000)
    assert tab.says("Save the sampler")
    expect_picture_back(tab, "the finished sampler")
