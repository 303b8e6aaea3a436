#!/usr/bin/env python3
"""The pennants say who has right of way. They can be read, and each is by its own bus."""
import itertools
import math
import random

from support.canvas import GIVE_WAY, PENNANTS, RIGHT_OF_WAY, lettering, word_boxes
from support.chromium import open_menu, side_by_side
from support.inputs import KEYS, Key
from support.race import Race, keys

RIVAL = {"red": "blue", "blue": "red"}

# The shades of each pennant's letters and of its cloth.
SHADES = {RIGHT_OF_WAY: ("dark", "gold"), GIVE_WAY: ("pale", "dark")}


def due(holder, is_rival_warned=True):
    """The words that each bus should fly, when this one has right of way."""
    return {holder: RIGHT_OF_WAY, **({RIVAL[holder]: GIVE_WAY} if is_rival_warned else {})}


def holder_in_commentary(tab):
    [holder] = [team for team in RIVAL if tab.says(f"{team.title()} has right of way")]
    return holder


def expect_lettering(tab, holder, on_the_left="red"):
    words = [due(holder)[team] for team in [on_the_left, RIVAL[on_the_left]]]
    seen = lettering(tab, "WAY")
    assert seen == [(line, *SHADES[line]) for line in words], (f"{holder} has right of way", seen)


def stitches_past(sight):
    """How far red's centre is beyond blue's. A sight comes from pennant_shapes.js."""
    return (sight["buses"]["red"]["x"] - sight["buses"]["blue"]["x"]) / sight["stitch"]


def is_nearer(line, bus, rival):
    corners = itertools.product([line["left"], line["right"]], [line["top"], line["bottom"]])
    own, other = (bus["x"], bus["y"]), (rival["x"], rival["y"])
    return all(math.dist(corner, own) < math.dist(corner, other) for corner in corners)


def is_crowned(cloth, crown):
    rests_on_it = abs(crown["bottom"] - cloth["top"]) < (cloth["bottom"] - cloth["top"]) / 4
    return rests_on_it and cloth["left"] <= crown["left"] and crown["right"] <= cloth["right"]


def expect_plain(sight, screen, holder, is_rival_warned=True):
    """The pennants are whole, uncovered and by their own buses, with the crown on the gold one."""
    where = f"on {screen}, with red {stitches_past(sight):.1f} stitches past blue"
    owners = {words: team for team, words in due(holder, is_rival_warned).items()}
    flown = [line["words"] for line in sight["pennants"]]
    assert sorted(flown) == sorted(owners), f"the pennants are {flown} {where}"

    for line in sight["pennants"]:
        words, team = line["words"], owners[line["words"]]
        assert line["isInView"], f"{words} is cut off {where}"
        assert not line["isCovered"], f"{words} is covered {where}"
        if abs(stitches_past(sight)) >= 1:
            bus, rival = sight["buses"][team], sight["buses"][RIVAL[team]]
            assert is_nearer(line, bus, rival), f"{words} is nearer to the rival {where}"
        if words == RIGHT_OF_WAY:
            crowned = [is_crowned(line["cloth"], crown) for crown in sight["crowns"]]
            assert crowned == [True], f"the crown isn't wholly on the gold pennant {where}"


def each_has_its_own_words_in_every_frame_until_the_buses_meet():
    with open_menu() as tab:
        tab.resize(900, 400, pixel_ratio=2)
        tab.click("Race a friend")

        # Nobody presses, so the bus that's climbing has right of way, except that blue's head start
        # on the second ledge makes it snag a moment before red does.
        for ledge, turns in [("Goat Meadow", ["red"]), ("Granny Knot Bend", ["blue", "red", "blue"])]:
            tab.run_until("must give way!")
            assert tab.says(ledge)
            holders = []
            while not tab.says("is unpicked"):
                holders.append(holder_in_commentary(tab))
                expect_lettering(tab, holders[-1])
                tab.run_frames()
            assert [holder for holder, _ in itertools.groupby(holders)] == turns, (ledge, holders)


def both_can_be_read_on_an_upright_phone_from_the_start_of_a_race():
    with open_menu() as tab:
        tab.add_touch_screen()
        tab.resize(390, 800, pixel_ratio=2)
        tab.click("Race Mr Tack")
        tab.run_until("right of way")
        assert tab.says("You have right of way, as you're going uphill. Mr Tack must give way!")

        for ledge, climber in [("Goat Meadow", "red"), ("Granny Knot Bend", "blue")]:
            tab.run_until(ledge)
            tab.run_until("right of way")
            expect_lettering(tab, climber)
            while tab.says("right of way"):
                for line in [line for line in word_boxes(tab) if line["words"] in PENNANTS]:
                    assert line["size"] >= 10 and line["isInView"], line

                    # The tails reach 4.8 times the letters' size from the middle of the words.
                    middle, tail = (line["left"] + line["right"]) / 2, 4.8 * line["size"]
                    assert tail < middle < 390 - tail, line
                tab.run_frames()


def they_are_plain_in_a_wait_after_the_buses_have_crossed():
    # The presses, a tick of the wait, how far past red is, who has right of way, and the unpicking.
    waits = [
        (keys(red=[340, 550, 1055], blue=[340, 584, 936]), 1115, 3.3, "blue", 1176),
        (keys(red=[340, 550, 930], blue=[340, 584, 1045]), 1100, 2.5, "red", 1166),
    ]
    for screen, wait in itertools.product([(1280, 720, 1), (390, 800, 2)], waits):
        presses, tick, past, holder, unpicking = wait
        with open_menu("pennant_shapes.js") as tab:
            tab.resize(*screen)
            tab.click("Race a friend")
            race = Race(tab, presses)
            race.skip_to(tick)
            sight = tab.run("sight()")
            assert round(stitches_past(sight), 1) == past, stitches_past(sight)
            expect_plain(sight, screen, holder)
            expect_lettering(tab, holder, on_the_left="blue")

            race.skip_to(unpicking - 1)
            assert not tab.says("is unpicked")
            race.skip_to(unpicking)
            assert tab.says(f"{RIVAL[holder].title()} is unpicked")


def they_are_plain_in_every_frame_of_six_races_on_six_screens():
    # With motion reduced, the camera stays far off, and so a phone's pennants are at their largest.
    screens = [
        (1280, 720, False), (390, 800, False), (568, 320, False),
        (320, 568, True), (390, 700, True), (844, 390, True),
    ]
    with open_menu("pennant_shapes.js") as tab:
        tab.click("Race a friend")
        chance, seen = random.Random(12), set()
        for ledge, (width, height, is_still) in enumerate(screens, 1):
            tab.resize(320, 320)
            tab.run_until(f"{ledge} of 6")
            tab.resize(width, height)
            tab.set_reduced_motion(is_still)
            seen |= watch_race(tab, chance, "red" if ledge % 2 else "blue", (width, height))

        # Each bus has had right of way, on the same side and not, before and after crossing.
        assert seen == {*itertools.product(RIVAL, [False, True], [False, True])}, seen


def watch_race(tab, chance, first_across, screen):
    """One bus crosses with right of way, and then follows its rival through the cloth."""
    tab.run_until("right of way")
    follows_at, seen = chance.uniform(1.0, 2.2), set()
    while tab.says("right of way"):
        holder, is_warned = holder_in_commentary(tab), tab.says("must give way")
        sight = tab.run("sight()")
        expect_plain(sight, screen, holder, is_warned)
        past = stitches_past(sight)
        seen.add((holder, is_warned, past > 1))

        # The first rockfalls are left to snag the buses, since that throws up fluff and words.
        if past < -12:
            presser = chance.choice([*KEYS, *[None] * 20]) if past > -30 else None
        elif past < -6:
            presser = None if holder == first_across else holder
        elif is_warned:
            presser = RIVAL[holder] if past < 0 else None
        else:
            presser = holder if past > follows_at else None
        if presser:
            Key(tab, KEYS[presser]).press()
        tab.run_frames(ms=100 if past < -5 or is_warned else 40)
    return seen


side_by_side(
    each_has_its_own_words_in_every_frame_until_the_buses_meet,
    both_can_be_read_on_an_upright_phone_from_the_start_of_a_race,
    they_are_plain_in_a_wait_after_the_buses_have_crossed,
    they_are_plain_in_every_frame_of_six_races_on_six_screens,
)
