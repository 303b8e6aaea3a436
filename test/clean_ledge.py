#!/usr/bin/env python3
"""A match begins with a clean ledge, and so does the menu's race, whatever came before."""
from support.chromium import open_menu
from support.inputs import Key
from support.restarting import words


def expect_clean_countdown(tab, story):
    for _ in range(20):
        tab.run_frames()
        names = {"Red", "Blue", "Mr Tack", "Aunt Mabel"}
        assert {*words(tab)} <= {"3", "2", "1", *names}, (story, words(tab))
        assert tab.run("wisps") == 0, (story, "there's fluff")


def pause_as_blue_is_unpicked(tab):
    tab.run_until("Blue is unpicked")
    assert {"Unpicked! −4", "+2"} <= {*words(tab)} and tab.run("wisps") > 0
    Key(tab, "Escape").press()
    tab.run_frames(50)


with open_menu("reading.js", "fluffing.js") as tab:
    tab.resize(480, 320)
    tab.click("Race a friend")
    for way in [["Start again"], ["Change rival", "Race a friend"], ["Change rival"]]:
        pause_as_blue_is_unpicked(tab)
        for label in way:
            tab.click(label)
        expect_clean_countdown(tab, way)
