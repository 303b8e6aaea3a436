"""Plays a race between friends on the page, with each press in an exact tick."""
import itertools

from .inputs import KEYS, Key
from .speakers import peak

TICK_MS = 5
COUNTDOWN = -420


def keys(red=(), blue=()):
    return sorted([(tick, KEYS["red"]) for tick in red] + [(tick, KEYS["blue"]) for tick in blue])


# The race from site/src/rules/tip.tests in which blue ducks at 25.9 and earns 6.
LATE_DUCK = 936
DARE = keys(red=[340, 550, 1334, 1543], blue=[340, 584, LATE_DUCK, 1132, 1487, 1697])


class Race:
    """Make one just as a countdown begins. Ticks are counted from its "Go!"."""

    def __init__(self, tab, presses=()):
        self.tab, self.presses, self.tick = tab, presses, COUNTDOWN
        self.start_ms = tab.run("now") - COUNTDOWN * TICK_MS

    def frames(self, until, every, also=()):
        """Yields each frame's tick once it's drawn, and then makes that tick's presses."""
        ticks = {*range(self.tick, until, every), *dict(self.presses), *also, until}
        for last, tick in itertools.pairwise(sorted(t for t in ticks if self.tick <= t <= until)):
            self.tab.run_frames(ms=(tick - last) * TICK_MS)
            self.tick = tick
            yield tick
            for key in [key for due, key in self.presses if due == tick]:
                Key(self.tab, key).press()

    def skip_to(self, tick):
        for _ in self.frames(tick, every=20):
            pass

    def peak(self, start, end):
        """The loudest sound between two ticks."""
        return peak(self.tab, self.start_ms + start * TICK_MS, self.start_ms + end * TICK_MS)
