"""Real key strokes, clicks and taps, and what the page shows of their effect."""

KEYS = {"red": "a", "blue": "l"}
RED, BLUE = ".red button", ".blue button"
MUTE, PAUSE = ".corner button", '[aria-label="Pause"]'


def point(tab, selector, across=0.5):
    box = tab.run(f"document.querySelector({selector!r}).getBoundingClientRect().toJSON()")
    return {"x": box["x"] + across * box["width"], "y": box["y"] + box["height"] / 2}


def sides(tab):
    """The side of the cloth that each person's bus is on, from red to blue."""
    return ["front" if "Dive" in label else "back" for label in tab.texts(".cab button:enabled")]


def figures(tab):
    """Red's stitch, the fares aboard it and its score, and then blue's."""
    return tab.texts(".cab dd")


def is_muted(tab):
    return tab.run(f"document.querySelector({MUTE!r}).ariaLabel") == "Unmute"


class Input:
    """It goes down and comes up separately, so that two can overlap."""

    def press(self):
        self.down()
        self.up()


class Key(Input):
    CODES = {
        " ": ("Space", 32), "Enter": ("Enter", 13), "Escape": ("Escape", 27),
        "a": ("KeyA", 65), "l": ("KeyL", 76),
    }
    MODIFIERS = {None: 0, "Alt": 1, "Meta": 4}

    def __init__(self, tab, key, focus=None, modifier=None):
        code, number = self.CODES[key]
        self.tab, self.device, self.focus = tab, code, focus
        self.key = {"key": key, "code": code, "windowsVirtualKeyCode": number}
        self.key["modifiers"] = self.MODIFIERS[modifier]
        self.text = {"Enter": "\r", "Escape": ""}.get(key, key)

    def down(self):
        if self.focus:
            self.tab.run(f"document.querySelector({self.focus!r}).focus()")
        self.tab.call("Input.dispatchKeyEvent", type="keyDown", text=self.text, **self.key)

    def repeat(self):
        self.tab.call("Input.dispatchKeyEvent", type="keyDown", text=self.text, autoRepeat=True, **self.key)

    def up(self):
        self.tab.call("Input.dispatchKeyEvent", type="keyUp", **self.key)


class Mouse(Input):
    BITS = {"left": 1, "right": 2, "middle": 4}
    held = 0

    def __init__(self, tab, selector, across=0.5, button="left"):
        self.tab, self.device, self.at = tab, button, point(tab, selector, across)

    def send(self, type):
        Mouse.held ^= self.BITS[self.device]
        buttons = {"button": self.device, "buttons": Mouse.held, "clickCount": 1}
        self.tab.call("Input.dispatchMouseEvent", type=type, **buttons, **self.at)

    def down(self):
        self.send("mousePressed")

    def up(self):
        self.send("mouseReleased")


class Finger(Input):
    held = {}

    def __init__(self, tab, selector, across=0.5):
        self.tab, self.device, self.at = tab, selector, point(tab, selector, across)

    def down(self):
        Finger.held[self] = {**self.at, "id": min({0, 1} - {it["id"] for it in Finger.held.values()})}
        self.tab.call("Input.dispatchTouchEvent", type="touchStart", touchPoints=[*Finger.held.values()])

    def up(self):
        self.tab.call("Input.dispatchTouchEvent", type="touchEnd", touchPoints=[Finger.held.pop(self)])


class ScreenReader(Input):
    """It sends a click, with no press before it."""

    def __init__(self, tab, label):
        self.tab, self.device, self.label = tab, "reader", label

    def down(self):
        self.tab.click(self.label)

    def up(self):
        pass
