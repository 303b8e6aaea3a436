#!/usr/bin/env python3
"""A match begins with a clean ledge, and so does the menu's race, whatever came before."""
from support.canvas import wisps, words_in_the_air
from support.chromium import open_menu
from support.inputs import Key


def expect_clean_countdown(tab, story):
    for _ in range(20):
        tab.run_frames()
        names = {"Red", "Blue", "Mr Tack", "Aunt Mabel"}
        assert {*words_in_the_air(tab)} <= {"3", "2", "1", *names}, (story, words_in_the_air(tab))
        assert wisps(tab) == 0, (story, "there's fluff")


def pause_as_blue_is_unpicked(tab):
    tab.run_until("Blue is unpicked")
    assert {"Unpicked! −4", "+2"} <= {*words_in_the_air(tab)} and wisps(tab) > 0
    Key(tab, "Escape").press()
    tab.run_frames(50)


with open_menu() as tab:
    tab.resize(480, 320)
    tab.click("Race a friend")
    for way in [["Start again"], ["Change rival", "Race a friend"], ["Change rival"]]:
        pause_as_blue_is_unpicked(tab)
        for label in way:
            tab.click(label)
        expect_clean_countdown(tab, way)
