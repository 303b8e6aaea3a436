"""Leaves a race for another, and reads the words in the air. The tab needs reading.js."""

PENNANTS = {"RIGHT OF WAY", "GIVE WAY!"}


def choose(tab, label):
    buttons = "[...document.querySelectorAll('button')]"
    tab.run(f"{buttons}.find(it => (it.ariaLabel ?? it.innerText) == {label!r}).click()")


def escape(tab):
    tab.call("Input.dispatchKeyEvent", type="keyDown", key="Escape")


def words(tab):
    return [line["words"] for line in tab.run("measure()") if line["words"] not in PENNANTS]
