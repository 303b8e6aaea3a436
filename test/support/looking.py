"""Puts names to what a picture shows."""


def shade(colour):
    """These are the shades of site/src/playing.tests."""
    r, g, b = colour
    if r > 2 * g:
        return "red"
    if b > 2 * r:
        return "blue"
    if r > 190 and g > b + 70:
        return "gold"
    if min(r, b) > g + 15:
        return "purple"
    return "dark" if max(colour) < 150 else "pale"


def lettering(tab, pattern):
    """Each line that matches, from left to right, with the shades of its letters and their ground.

    The tab needs reading.js.
    """
    lines = sorted(tab.run(f"read(/{pattern}/)"), key=lambda line: line["x"])
    return [(line["words"], shade(line["letters"]), shade(line["ground"])) for line in lines]
