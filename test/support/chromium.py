"""Drives the built site in Chromium, a frame at a time, for what a page test can't do or see."""
import concurrent.futures
import contextlib
import functools
import http.server
import itertools
import json
import os
import pathlib
import shutil
import subprocess
import tempfile
import threading


class QuietHandler(http.server.SimpleHTTPRequestHandler):
    def log_message(self, *_):
        pass


class Tab:
    """Speaks the DevTools protocol, in which a zero byte ends each message."""

    def __init__(self, browser):
        self.browser, self.ids, self.session = browser, itertools.count(1), {}
        target = self.call("Target.createTarget", url="about:blank")
        self.session = self.call("Target.attachToTarget", flatten=True, **target)

    def wait_for(self, key, value):
        while True:
            text = bytearray()
            while (byte := self.browser.stdout.read(1)) != b"\0":
                assert byte, "Chromium has stopped"
                text += byte
            if (message := json.loads(text)).get(key) == value:
                return message

    def call(self, method, **params):
        request = {"id": next(self.ids), "method": method, "params": params, **self.session}
        self.browser.stdin.write(json.dumps(request).encode() + b"\0")
        self.browser.stdin.flush()
        return self.wait_for("id", request["id"])["result"]

    def run(self, script, **options):
        options.update(awaitPromise=True, returnByValue=True)
        answer = self.call("Runtime.evaluate", expression=script, **options)
        assert "exceptionDetails" not in answer, answer
        return answer["result"].get("value")

    def resize(self, width, height, pixel_ratio=1):
        screen = {"width": width, "height": height, "deviceScaleFactor": pixel_ratio}
        self.call("Emulation.setDeviceMetricsOverride", mobile=False, **screen)

    def set_reduced_motion(self, is_reduced):
        wish = {"name": "prefers-reduced-motion", "value": "reduce" if is_reduced else "no-preference"}
        self.call("Emulation.setEmulatedMedia", features=[wish])

    def add_touch_screen(self):
        self.call("Emulation.setTouchEmulationEnabled", enabled=True, maxTouchPoints=2)

    def click(self, label):
        """Clicks the button whose label begins so. For a real mouse or finger, see inputs.py."""
        buttons = "[...document.querySelectorAll('button')]"
        button = f"{buttons}.find(it => (it.ariaLabel ?? it.innerText).startsWith({label!r}))"
        self.run(f"{button}.click()", userGesture=True)

    def texts(self, selector):
        return self.run(f"[...document.querySelectorAll({selector!r})].map(it => it.innerText.trim())")

    def says(self, words):
        return words in self.run("document.body.innerText")

    def run_frames(self, count=1, ms=100):
        self.run(f"runFrames({count}, {ms})")

    def run_until(self, words, frame_ms=100):
        for _ in range(2000):
            if self.says(words):
                return
            self.run_frames(ms=frame_ms)
        raise AssertionError(f"the page never said {words!r}")


@contextlib.contextmanager
def open_menu(*helpers, flags=()):
    """Opens pattern 12. The helpers are files in this folder, which run before the page does."""
    files = functools.partial(QuietHandler, directory=os.environ["SITE"])
    server = http.server.ThreadingHTTPServer(("127.0.0.1", 0), files)
    threading.Thread(target=server.serve_forever, daemon=True).start()

    chromium = os.environ.get("CHROME_PATH") or shutil.which("chromium") or "google-chrome"
    with tempfile.TemporaryDirectory(ignore_cleanup_errors=True) as profile:
        # Chromium wants its pipes as descriptors 3 and 4, and quits when they're closed.
        command = ["sh", "-c", 'exec timeout 300 "$@" 3<&0 4>&1 >/dev/null 2>&1', "sh", chromium]
        command += ["--headless", "--no-sandbox", "--disable-gpu", "--disable-background-networking"]
        command += ["--remote-debugging-pipe", "--window-size=500,500", f"--user-data-dir={profile}"]
        command += flags
        with subprocess.Popen(command, stdin=subprocess.PIPE, stdout=subprocess.PIPE) as browser:
            tab = Tab(browser)
            tab.call("Page.enable")
            for name in ["frames.js", "canvas.js", *helpers]:
                source = pathlib.Path(__file__).with_name(name).read_text()
                tab.call("Page.addScriptToEvaluateOnNewDocument", source=source)
            tab.call("Page.navigate", url=f"http://127.0.0.1:{server.server_port}/?pattern=12")
            tab.wait_for("method", "Page.loadEventFired")
            tab.run_frames(5)
            yield tab


def side_by_side(*checks):
    """Runs slow checks at the same time. Each opens its own browser."""
    with concurrent.futures.ThreadPoolExecutor() as pool:
        for running in [pool.submit(check) for check in checks]:
            running.result()
