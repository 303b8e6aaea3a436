#!/usr/bin/env python3
"""When a browser's graphics are reset, it wipes every canvas. The picture has to come back.

A page test can't wipe a canvas, so this drives the built site in Chromium, a frame at a time.
"""
from support.chromium import open_menu


def expect_picture_back(tab, moment):
    tab.run("runFrames(2, 0)")
    before = tab.run("picture()")
    assert tab.run("wipe().then(picture)") != before, f"there was no picture of {moment}"
    tab.run("runFrames(2, 0)")
    assert tab.run("picture()") == before, f"the picture of {moment} didn't come back"


with open_menu("wiping.js") as tab:
    expect_picture_back(tab, "the menu")
    tab.click("Race a friend")
    tab.run("runFrames(40, 100)")
    expect_picture_back(tab, "a race")
    tab.click("Pause")
    expect_picture_back(tab, "a paused race")
    tab.run("document.querySelector('dialog button').click(); runFrames(1000, 100)")
    assert tab.run("document.body.innerText.includes('Save the sampler')")
    expect_picture_back(tab, "the finished sampler")
