#!/usr/bin/env python3
"""Each key stroke, click or tap acts once, on what it was meant for, whatever else is held down."""
import contextlib
import itertools
import time

from support.chromium import open_menu
from support.inputs import (
    BLUE, MUTE, PAUSE, RED, Finger, Key, Mouse, ScreenReader, figures, is_muted, sides,
)
from support.race import Race


@contextlib.contextmanager
def racing(rival):
    with open_menu() as tab:
        tab.resize(800, 450)
        tab.click(f"Race {rival}")
        yield tab, Race(tab)


def play(race, *steps):
    for tick, step in steps:
        race.skip_to(tick)
        step()


def switches(tab):
    """Those that are on. The race stands still, so only a press can flip one."""
    on = {team for team, side in zip(["red", "blue"], sides(tab)) if side == "back"}
    return on | ({"mute"} if is_muted(tab) else set()) | ({"pause"} if tab.says("Carry on") else set())


def expect_flips(tab, story, steps, meant_for):
    expected = switches(tab)
    for switch in filter(None, meant_for):
        expected ^= {switch}
    for step in steps:
        step()

    # A tap's click comes a moment after the finger is lifted.
    deadline = time.monotonic() + 2
    while (seen := switches(tab)) != expected and time.monotonic() < deadline:
        time.sleep(0.02)
    assert seen == expected, f"{story}: {sorted(seen ^ expected)} went wrong"


def carry_on(tab):
    if tab.says("Carry on"):
        tab.click("Carry on")


def try_every_pair(tab):
    strokes = [
        ("Space", Key(tab, " "), "red"),
        ("L", Key(tab, "l"), "blue"),
        ("Enter on blue", Key(tab, "Enter", focus=BLUE), "blue"),
        ("Enter on Mute", Key(tab, "Enter", focus=MUTE), "mute"),
        ("a click on blue", Mouse(tab, BLUE), "blue"),
        ("a click on red's half", Mouse(tab, "canvas", across=0.1), "red"),
        ("a click on Mute", Mouse(tab, MUTE), "mute"),
        ("a click on Pause", Mouse(tab, PAUSE), "pause"),
        ("the middle button", Mouse(tab, BLUE, button="middle"), None),
        ("a tap on red", Finger(tab, RED), "red"),
        ("a tap on blue's half", Finger(tab, "canvas", across=0.9), "blue"),
        ("a tap on Mute", Finger(tab, MUTE), "mute"),
        ("a tap on Pause", Finger(tab, PAUSE), "pause"),
        ("a screen reader on red", ScreenReader(tab, "Red"), "red"),
    ]
    for (name, first, its_switch), (other_name, second, other_switch) in itertools.permutations(strokes, 2):
        # Pause puts a dialog over Mute, so those two aren't tried together.
        if first.device == second.device or {its_switch, other_switch} in [{"pause"}, {"pause", "mute"}]:
            continue
        repeats = [stroke.repeat for stroke in [first, second] if isinstance(stroke, Key)]
        for order, ups in [("inside", [second.up, first.up]), ("overlapping", [first.up, second.up])]:
            # Stet would take this for the second half of a double tap that has changed the page.
            if isinstance(first, Finger) and isinstance(second, ScreenReader):
                time.sleep(0.5)
            steps = [first.down, second.down, *repeats, *ups]
            expect_flips(tab, f"{other_name}, {order} {name}", steps, [its_switch, other_switch])
            carry_on(tab)


def try_pausing(tab):
    """What was held down in the race, or in the dialog, does nothing more once that has changed."""
    space, enter = Key(tab, " "), Key(tab, "Enter")
    pause = ScreenReader(tab, "Pause")
    expect_flips(tab, "Space, then Pause", [space.down, pause.down], ["red", "pause"])
    mouse, finger = Mouse(tab, "dialog button"), Finger(tab, "dialog button")
    expect_flips(tab, "Space let go over Carry on", [space.repeat, mouse.down, space.up], [])
    expect_flips(tab, "a click on Carry on", [mouse.up], ["pause"])

    carry_on(tab)
    tab.run(f"document.querySelector({PAUSE!r}).focus()")
    expect_flips(tab, "Enter held on Pause", [enter.down, enter.repeat, enter.up], ["pause"])
    expect_flips(tab, "Enter held on Carry on", [enter.down, enter.repeat, enter.up], ["pause"])

    carry_on(tab)
    thumb = Finger(tab, BLUE)
    expect_flips(tab, "a thumb, then Pause", [thumb.down, pause.down], ["blue", "pause"])
    expect_flips(tab, "a tap on Carry on", [finger.down, finger.up, thumb.up], ["pause"])
    carry_on(tab)


def try_the_menu(tab):
    space, mouse = Key(tab, " "), Mouse(tab, MUTE)
    expect_flips(tab, "a click on Mute in the menu", [space.down, mouse.down, space.up, mouse.up], ["mute"])
    expect_flips(tab, "Space on Mute in the menu", [space.down, space.repeat, space.up], ["mute"])


def overlapping_presses_each_act_once():
    with open_menu() as tab:
        tab.add_touch_screen()
        tab.resize(390, 700)
        try_the_menu(tab)
        tab.click("Race a friend")
        tab.run_until("right of way")
        try_pausing(tab)
        try_every_pair(tab)


def letting_go_of_space_does_not_press_a_button_that_the_mouse_is_holding():
    with racing("a friend") as (tab, race):
        space, mouse = Key(tab, " "), Mouse(tab, BLUE)
        play(race, (340, space.down), (344, mouse.down), (356, space.up), (364, mouse.up))
        race.skip_to(440)
        assert sides(tab) == ["back", "back"], sides(tab)

        # A snag would have spilled the fare, and broken the stitch.
        assert figures(tab) == ["2.5", "1", "0", "2.4", "1", "0"], figures(tab)

    with racing("Mr Tack") as (tab, race):
        space, mouse = Key(tab, " "), Mouse(tab, RED)
        play(race, (340, mouse.down))
        assert sides(tab) == ["back"]
        play(race, (550, space.down))
        assert sides(tab) == ["front"]
        play(race, (560, space.up), (570, mouse.up))
        race.skip_to(580)
        assert sides(tab) == ["front"]

    with racing("Mr Tack") as (tab, race):
        space, mouse = Key(tab, " "), Mouse(tab, MUTE)
        play(race, (20, mouse.down), (30, space.down), (40, space.up), (50, mouse.up))
        assert sides(tab) == ["back"] and is_muted(tab)


def what_is_not_a_press_does_not_make_a_bus_dive():
    with racing("Mr Tack") as (tab, race):
        tab.add_touch_screen()
        race.skip_to(100)
        for name, stroke in [
            ("a click on Mr Tack", Mouse(tab, BLUE)),
            ("a tap on Mr Tack", Finger(tab, BLUE)),
            ("a right click on the cloth", Mouse(tab, "canvas", button="right")),
            ("a right click on your button", Mouse(tab, RED, button="right")),
            ("A with Alt", Key(tab, "a", modifier="Alt")),
            ("A with Meta", Key(tab, "a", modifier="Meta")),
        ]:
            stroke.press()
            assert sides(tab) == ["front"], name
        Mouse(tab, "canvas", across=0.75).press()
        assert sides(tab) == ["back"]


overlapping_presses_each_act_once()
letting_go_of_space_does_not_press_a_button_that_the_mouse_is_holding()
what_is_not_a_press_does_not_make_a_bus_dive()
