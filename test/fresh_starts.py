#!/usr/bin/env python3
"""However and whenever a race is left, the next one begins with just the picture that it always
does. With motion reduced, the camera is in place from the first frame."""
import random

from support.canvas import picture, wisps, words_in_the_air
from support.chromium import open_menu
from support.inputs import Key

chance, pictures, faults = random.Random(12), [], []


def play(tab, frames):
    for _ in range(frames):
        if key := chance.choice(["a", "l", *[None] * 6]):
            Key(tab, key).press()
        tab.run_frames()


def begin(tab, story, *labels):
    for label in labels:
        tab.click(label)
    tab.run_frames(ms=20)
    if (words_in_the_air(tab), wisps(tab)) != (["3"], 0):
        faults.append(f"{story}, {labels} shows {words_in_the_air(tab)} and {wisps(tab)} wisps")

    # The menu's race has a new layout each time.
    elif not tab.says("Choose your rival"):
        pictures.append(picture(tab))
        if pictures[-1] != pictures[0]:
            faults.append(f"{story}, {labels} shows another picture")


with open_menu() as tab:
    tab.resize(480, 320)
    tab.set_reduced_motion(True)
    begin(tab, "at first", "Race a friend")

    # These run from the first frame of a countdown to the rest after the race.
    for frames in [0, 9, 22, *chance.sample(range(30, 150), 5)]:
        for way in [["Start again"], ["Change rival", "Race a friend"], ["Change rival"]]:
            play(tab, frames)
            Key(tab, "Escape").press()
            begin(tab, f"after {frames} frames", *way)
        play(tab, frames)
        begin(tab, f"after {frames} frames of the menu", "Race a friend")

assert faults == [], "\n".join(faults)
