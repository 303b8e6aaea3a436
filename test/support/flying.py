"""Says what's wrong with the pennants in a frame. The tab needs pennant_shapes.js."""
import itertools
import math

GOLD, DARK = "RIGHT OF WAY", "GIVE WAY!"
RIVAL = {"red": "blue", "blue": "red"}


def stitches_past(sight):
    """How far red's centre is beyond blue's."""
    return (sight["buses"]["red"]["x"] - sight["buses"]["blue"]["x"]) / sight["stitch"]


def is_nearer(line, bus, rival):
    corners = itertools.product([line["left"], line["right"]], [line["top"], line["bottom"]])
    own, other = (bus["x"], bus["y"]), (rival["x"], rival["y"])
    return all(math.dist(corner, own) < math.dist(corner, other) for corner in corners)


def is_crowned(cloth, crown):
    rests_on_it = abs(crown["bottom"] - cloth["top"]) < (cloth["bottom"] - cloth["top"]) / 4
    return rests_on_it and cloth["left"] <= crown["left"] and crown["right"] <= cloth["right"]


def faults(sight, holder, is_rival_warned=True):
    owners = {GOLD: holder, DARK: RIVAL[holder]} if is_rival_warned else {GOLD: holder}
    flown = [line["words"] for line in sight["pennants"]]
    if sorted(flown) != sorted(owners):
        return [f"the pennants are {flown}"]

    found = []
    for line in sight["pennants"]:
        words, team = line["words"], owners[line["words"]]
        if not line["isInView"]:
            found.append(f"{words} is cut off")
        elif line["isCovered"]:
            found.append(f"{words} is covered")
        bus, rival = sight["buses"][team], sight["buses"][RIVAL[team]]
        if abs(stitches_past(sight)) >= 1 and not is_nearer(line, bus, rival):
            found.append(f"{words} is nearer to the rival")
        if words == GOLD and [is_crowned(line["cloth"], it) for it in sight["crowns"]] != [True]:
            found.append("the crown isn't wholly on the gold pennant")
    return found
