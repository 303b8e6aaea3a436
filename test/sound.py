#!/usr/bin/env python3
"""The game can be heard unless it's muted. A page test can't hear, so this records the speakers."""
import itertools

from support.canvas import words_in_the_air
from support.chromium import open_menu
from support.inputs import BLUE, RED, Finger, is_muted, sides
from support.race import Race
from support.speakers import AUDIBLE, peak


def play(tab, frames):
    """Returns the times between which these frames can start a sound."""
    start = tab.run("now") + 100
    tab.run_frames(frames)
    return start, start + 100 * frames


def a_race_is_heard_except_while_it_is_muted():
    with open_menu("recorded_speakers.js") as tab:
        tab.click("Race a friend")
        beats = [play(tab, frames) for frames in [6, 7, 7]]

        # The buses set off, snag, hoot and meet, and deliver their fares.
        tab.click("Mute")
        muted = play(tab, 120)
        assert tab.says("Red delivers")

        tab.click("Unmute")
        unmuted = play(tab, 20)

        for beat in beats:
            assert peak(tab, *beat) > AUDIBLE, "a beat of the countdown can't be heard"
        assert peak(tab, *muted) == 0, "there's sound after Mute"
        assert peak(tab, *unmuted) > AUDIBLE, "there's no sound after Unmute"


def mute_works_with_no_notice_over_the_buttons_where_it_cannot_be_saved():
    with open_menu("recorded_speakers.js", "blocked_storage.js") as tab:
        tab.add_touch_screen()
        tab.resize(390, 700)
        tab.click("Race a friend")
        race = Race(tab)
        race.skip_to(200)
        tab.click("Mute")
        race.skip_to(300)
        assert is_muted(tab) and not tab.says("couldn't be saved")

        for button in [RED, BLUE]:
            Finger(tab, button).press()
        assert sides(tab) == ["back", "back"]

        race.skip_to(1200)
        assert race.peak(0, 200) > AUDIBLE and race.peak(220, 1200) == 0


def the_menu_races_again_and_again_in_silence():
    with open_menu("recorded_speakers.js") as tab:
        tab.click("Race a friend")
        countdown = play(tab, 20)
        tab.click("Pause")
        tab.click("Change rival")
        left_at, is_counting = tab.run("now"), []
        for _ in range(500):
            tab.run_frames()
            assert tab.says("Choose your rival")
            is_counting.append("3" in words_in_the_air(tab))

        starts = [key for key, _ in itertools.groupby(is_counting)].count(True)
        assert starts >= 3, f"the menu's race started {starts} times"
        assert peak(tab, *countdown) > AUDIBLE and peak(tab, left_at + 1000, left_at + 50_000) == 0


a_race_is_heard_except_while_it_is_muted()
the_menu_races_again_and_again_in_silence()
mute_works_with_no_notice_over_the_buttons_where_it_cannot_be_saved()
