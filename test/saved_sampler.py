#!/usr/bin/env python3
"""The file that Save the sampler gives is a picture of the whole sampler, even after a failure.

A page test can't decode a PNG, so this has Chromium save the file and then open it.
"""
import base64
import itertools
import pathlib
import tempfile

from support.canvas import shade
from support.chromium import open_menu
from support.race import DARE, Race, keys

# Places are in the cloth's own units, and the picture has this many pixels to each.
DETAIL = 1.5
WIDTH, HEIGHT = 1440, 1960

LETTERS = {
    ".###. #...# #.... #.... #.... #...# .###.": "C",
    "##### #.... #.... ####. #.... #.... #....": "F",
    ".###. #...# #.... #.### #...# #...# .###.": "G",
    "#...# #...# #...# ##### #...# #...# #...#": "H",
    ".###. ..#.. ..#.. ..#.. ..#.. ..#.. .###.": "I",
    ".###. #...# #...# #...# #...# #...# .###.": "O",
    "####. #...# #...# ####. #.#.. #..#. #...#": "R",
    ".#### #.... #.... .###. ....# ....# ####.": "S",
    "##### ..#.. ..#.. ..#.. ..#.. ..#.. ..#..": "T",
    "..#.. .##.. ..#.. ..#.. ..#.. ..#.. .###.": "1",
    ".###. #...# ....# ...#. ..#.. .#... #####": "2",
    ".###. #...# ....# ..##. ....# #...# .###.": "3",
    ".###. #...# #...# .#### ....# ....# .###.": "9",
}

# In this tick from the first "Go!", red is 30 stitches along The Tangle.
TANGLE_DIVE = 13381

NO_PICTURE = "The browser couldn't make the picture."


def fail_to_save_sampler(tab):
    """For one click, a canvas gives no picture when it's asked for one."""
    tab.run("""
      const canvases = HTMLCanvasElement.prototype, { toBlob } = canvases;
      canvases.toBlob = give => { canvases.toBlob = toBlob; give(null); }""")
    tab.click("Save the sampler")
    tab.run_until(NO_PICTURE)


def save_sampler(tab):
    with tempfile.TemporaryDirectory() as folder:
        tab.call("Browser.setDownloadBehavior", behavior="allow", downloadPath=folder)
        tab.click("Save the sampler")
        while tab.wait_for("method", "Page.downloadProgress")["params"]["state"] == "inProgress":
            pass
        return pathlib.Path(folder, "right-of-stitch-12.png").read_bytes()


class Picture:
    def __init__(self, tab, png):
        self.tab = tab
        self.size = tab.run(f"""
          const png = Uint8Array.from(atob("{base64.b64encode(png).decode()}"), c => c.charCodeAt());
          createImageBitmap(new Blob([png])).then(image => {{
            window.saved = new OffscreenCanvas(image.width, image.height).getContext("2d");
            saved.drawImage(image, 0, 0);
            return [image.width, image.height];
          }})""")

    def shade_at(self, x, y):
        pixel = f"[...saved.getImageData({x * DETAIL}, {y * DETAIL}, 1, 1).data]"
        *colour, opacity = self.tab.run(pixel)
        return shade(colour) if opacity == 255 else "missing"

    def read(self, count, x, y, cross, thread):
        """Reads a line of so many letters in cross stitch, which is centred on a point."""

        def mark(column, row):
            at = (x + (column - (3 * count - 1)) * cross, y + (row - 3) * cross)
            return "#" if self.shade_at(*at) == thread else "."

        def chart(left):
            return " ".join("".join(mark(left + i, row) for i in range(5)) for row in range(7))

        return "".join(LETTERS.get(chart(6 * index), "?") for index in range(count))

    def has_thread(self, ledge, team, stitches):
        """Whether a team's thread lies on a ledge, this far from the end that it set off from."""
        return self.shade_at(*on_thread(ledge, team, stitches)) == team

    def mementos(self):
        """A star lies on its thread, and a tuft's strands reach down over the verge."""
        for ledge, team, stitches in itertools.product(range(6), ["red", "blue"], range(4, 53, 2)):
            x, y = on_thread(ledge, team, stitches)
            if all(self.shade_at(x, y + down) == "gold" for down in [-5, 4]):
                yield ledge + 1, team, stitches, "star"
            if any(self.shade_at(x + aside, y + 16) == team for aside in range(-4, 5, 2)):
                yield ledge + 1, team, stitches, "tuft"


def on_thread(ledge, team, stitches):
    across = stitches / 56 if team == "red" else 1 - stitches / 56
    climbed = across if ledge % 2 == 0 else 1 - across
    lane = -4 if team == "red" else 4
    return 160 + 1120 * across, 1660 - 190 * ledge - 40 * climbed + lane


def expect(seen, expected, what):
    assert seen == expected, f"{what} should be {expected}, and is {seen}"


with open_menu() as tab:
    tab.click("Race a friend")
    Race(tab, DARE + keys(red=[TANGLE_DIVE])).skip_to(TANGLE_DIVE + 1)
    tab.run_until("Save the sampler")
    fail_to_save_sampler(tab)
    picture = Picture(tab, save_sampler(tab))
    assert not tab.says(NO_PICTURE)
    expect(picture.size, [WIDTH * DETAIL, HEIGHT * DETAIL], "the size")

    words = [(5, 405, 132, 10.5, "red"), (2, 688, 140, 8, "gold"), (6, 1003, 132, 10.5, "blue")]
    expect(" ".join(picture.read(*word) for word in words), "RIGHT OF STITCH", "the title")
    expect(picture.read(2, 610, 1790, 9, "red"), "29", "red's total")
    expect(picture.read(2, 830, 1790, 9, "blue"), "31", "blue's total")

    # Blue ducked at 25.9 on the first ledge. On each of the others, a bus was unpicked at about 26,
    # and its thread goes on from there. Red finished The Tangle on the back.
    for ledge in range(6):
        for team in ["red", "blue"]:
            sewn = [picture.has_thread(ledge, team, at) for at in [2.2, 24, 28, 53.8]]
            expected = [True, True, (ledge, team) != (0, "blue"), (ledge, team) != (4, "red")]
            expect(sewn, expected, f"{team}'s thread on ledge {ledge + 1}")

    # Two threads begin 1 stitch along. The parked bus's wheel hides red's lane from 0.7 to 1.4.
    lanes = itertools.product(range(6), ["red", "blue"])
    late = [lane for lane in lanes if not any(picture.has_thread(*lane, at) for at in [0.4, 0.6])]
    expect(late, [(1, "red"), (2, "blue")], "the threads that begin late")
    begun = [picture.has_thread(1, "red", 1.5), picture.has_thread(2, "blue", 1.1)]
    expect(begun, [True, True], "their first stitches")

    unpicked = {2: "blue", 3: "red", 4: "red", 5: "blue", 6: "red"}
    tufts = [(ledge, team, 26, "tuft") for ledge, team in unpicked.items()]
    expect([*picture.mementos()], [(1, "blue", 26, "star"), *tufts], "the stars and tufts")

    corners = {picture.shade_at(x, y) for x in [1, WIDTH - 1] for y in [1, HEIGHT - 1]}
    expect(corners, {"pale"}, "the linen at the corners")
