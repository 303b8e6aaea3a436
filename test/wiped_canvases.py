#!/usr/bin/env python3
"""When a browser's graphics are reset, it wipes every canvas. The picture has to come back.

A page test can't wipe a canvas, so this drives the built site in Chromium, a frame at a time.
"""
import contextlib
import functools
import http.server
import itertools
import json
import os
import shutil
import subprocess
import tempfile
import threading

CONTROLS = """
const canvases = new Set(), getContext = HTMLCanvasElement.prototype.getContext;
HTMLCanvasElement.prototype.getContext = function (...options) {
  canvases.add(this);
  return getContext.apply(this, options);
};

let isLost = false;
CanvasRenderingContext2D.prototype.isContextLost = () => isLost;

async function wipe() {
  const tell = name => canvases.forEach(canvas => canvas.dispatchEvent(new Event(name)));
  isLost = true;
  for (const canvas of canvases) canvas.getContext("2d").reset();
  tell("contextlost");
  await runFrames(3, 100);
  isLost = false;
  tell("contextrestored");
}

const settle = () => new Promise(done => setTimeout(done));
let waiting = [], now = 0;
window.requestAnimationFrame = callback => waiting.push(callback);

async function runFrames(count, ms) {
  for (let i = 0; i < count; i++) {
    while (waiting.length == 0) await settle();
    now += ms;
    for (const callback of waiting.splice(0)) callback(now);
    await settle();
  }
}

const picture = () => document.querySelector("canvas").toDataURL();
const click = label => document.querySelector(`[aria-label="${label}"]`).click();
"""


class QuietHandler(http.server.SimpleHTTPRequestHandler):
    def log_message(self, *_):
        pass


class Tab:
    """Speaks the DevTools protocol, in which a zero byte ends each message."""

    def __init__(self, browser):
        self.browser, self.ids, self.session = browser, itertools.count(1), {}
        target = self.call("Target.createTarget", url="about:blank")
        self.session = self.call("Target.attachToTarget", flatten=True, **target)

    def wait_for(self, key, value):
        while True:
            text = bytearray()
            while (byte := self.browser.stdout.read(1)) != b"\0":
                assert byte, "Chromium has stopped"
                text += byte
            if (message := json.loads(text)).get(key) == value:
                return message

    def call(self, method, **params):
        request = {"id": next(self.ids), "method": method, "params": params, **self.session}
        self.browser.stdin.write(json.dumps(request).encode() + b"\0")
        self.browser.stdin.flush()
        return self.wait_for("id", request["id"])["result"]

    def run(self, script):
        answer = self.call("Runtime.evaluate", expression=script, awaitPromise=True)
        assert "exceptionDetails" not in answer, answer
        return answer["result"].get("value")


@contextlib.contextmanager
def open_menu():
    files = functools.partial(QuietHandler, directory=os.environ["SITE"])
    server = http.server.ThreadingHTTPServer(("127.0.0.1", 0), files)
    threading.Thread(target=server.serve_forever, daemon=True).start()

    chromium = os.environ.get("CHROME_PATH") or shutil.which("chromium") or "google-chrome"
    with tempfile.TemporaryDirectory(ignore_cleanup_errors=True) as profile:
        # Chromium wants its pipes as descriptors 3 and 4, and quits when they're closed.
        command = ["sh", "-c", 'exec timeout 300 "$@" 3<&0 4>&1 >/dev/null 2>&1', "sh", chromium]
        command += ["--headless", "--no-sandbox", "--disable-gpu", "--disable-background-networking"]
        command += ["--remote-debugging-pipe", "--window-size=500,500", f"--user-data-dir={profile}"]
        with subprocess.Popen(command, stdin=subprocess.PIPE, stdout=subprocess.PIPE) as browser:
            tab = Tab(browser)
            tab.call("Page.enable")
            tab.call("Page.addScriptToEvaluateOnNewDocument", source=CONTROLS)
            tab.call("Page.navigate", url=f"http://127.0.0.1:{server.server_port}/?pattern=12")
            tab.wait_for("method", "Page.loadEventFired")
            tab.run("runFrames(5, 100)")
            yield tab


def expect_picture_back(tab, moment):
    tab.run("runFrames(2, 0)")
    before = tab.run("picture()")
    assert tab.run("wipe().then(picture)") != before, f"there was no picture of {moment}"
    tab.run("runFrames(2, 0)")
    assert tab.run("picture()") == before, f"the picture of {moment} didn't come back"


with open_menu() as tab:
    expect_picture_back(tab, "the menu")
    tab.run("click('Race a friend'); runFrames(40, 100)")
    expect_picture_back(tab, "a race")
    tab.run("click('Pause')")
    expect_picture_back(tab, "a paused race")
    tab.run("document.querySelector('dialog button').click(); runFrames(900, 100)")
    assert tab.run("document.body.innerText.includes('Save the sampler')")
    expect_picture_back(tab, "the finished sampler")
