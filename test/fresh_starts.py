#!/usr/bin/env python3
"""However and whenever a race is left, the next begins with a clean ledge, even in the menu."""
import random

from support.canvas import picture, wisps, words_in_the_air
from support.chromium import open_menu, side_by_side
from support.inputs import KEYS, Key

WAYS_OUT = [["Start again"], ["Change rival", "Race a friend"], ["Change rival"]]


def leave(tab, way, paused_frames=0):
    Key(tab, "Escape").press()
    tab.run_frames(paused_frames)
    for label in way:
        tab.click(label)


def no_mishap_hangs_over_the_next_countdown():
    with open_menu() as tab:
        tab.resize(480, 320)
        tab.click("Race a friend")
        for way in WAYS_OUT:
            tab.run_until("Blue is unpicked")
            assert {"Unpicked! −4", "+2"} <= {*words_in_the_air(tab)} and wisps(tab) > 0
            leave(tab, way, paused_frames=50)
            for _ in range(20):
                tab.run_frames()
                words = {*words_in_the_air(tab)}
                assert words <= {"3", "2", "1", "Red", "Blue", "Mr Tack", "Aunt Mabel"}, (way, words)
                assert wisps(tab) == 0, (way, "there's fluff")


def the_first_picture_is_always_the_same():
    chance, pictures = random.Random(12), set()

    def play(frames):
        for _ in range(frames):
            if key := chance.choice([*KEYS.values(), *[None] * 6]):
                Key(tab, key).press()
            tab.run_frames()

    def expect_first_picture(story):
        tab.run_frames(ms=20)
        seen = words_in_the_air(tab), wisps(tab)
        assert seen == (["3"], 0), (story, seen)

        # The menu's race has a new layout each time.
        if not tab.says("Choose your rival"):
            pictures.add(picture(tab))
            assert len(pictures) == 1, (story, "it's another picture")

    with open_menu() as tab:
        # With motion reduced, the camera is in place from the first frame.
        tab.resize(480, 320)
        tab.set_reduced_motion(True)
        tab.click("Race a friend")
        expect_first_picture("at first")

        # These run from the first frame of a countdown to the rest after the race.
        for frames in [0, 9, 22, *chance.sample(range(30, 150), 5)]:
            for way in WAYS_OUT:
                play(frames)
                leave(tab, way)
                expect_first_picture(f"after {frames} frames and {way}")
            play(frames)
            tab.click("Race a friend")
            expect_first_picture(f"after {frames} frames of the menu")


side_by_side(no_mishap_hangs_over_the_next_countdown, the_first_picture_is_always_the_same)
