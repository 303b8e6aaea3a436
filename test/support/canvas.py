"""Reads back the latest frame of the page's canvas."""

RIGHT_OF_WAY, GIVE_WAY = PENNANTS = "RIGHT OF WAY", "GIVE WAY!"


def shade(colour):
    """These are the shades of site/src/canvas.tests."""
    r, g, b = colour
    if r > 2 * g:
        return "red"
    if b > 2 * r:
        return "blue"
    if r > 190 and g > b + 70:
        return "gold"
    if min(r, b) > g + 15:
        return "purple"
    return "dark" if max(colour) < 150 else "pale"


def lettering(tab, pattern):
    """Each line that matches, from left to right, with the shades of its letters and their ground."""
    lines = sorted(tab.run(f"colours(/{pattern}/)"), key=lambda line: line["x"])
    return [(line["words"], shade(line["letters"]), shade(line["ground"])) for line in lines]


def word_boxes(tab):
    """Each line's words, its size, the box that it fills and whether that's in view."""
    return tab.run("boxes()")


def words_in_the_air(tab):
    return [line["words"] for line in word_boxes(tab) if line["words"] not in PENNANTS]


def wisps(tab):
    """How many bits of fluff and ripples there are."""
    return tab.run("wisps")


def picture(tab):
    return tab.run("picture()")
