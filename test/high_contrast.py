#!/usr/bin/env python3
"""Plays the built site with forced colors on, as in a Windows contrast theme, and reads the screen.

A page test can't turn that setting on, so this drives Chromium through its DevTools pipe.
"""
import base64
import contextlib
import fcntl
import functools
import http.server
import json
import os
import shutil
import signal
import subprocess
import sys
import tempfile
import threading
import time
import zlib

WHOLESALE_7 = [175, 140, 455, 35, 842, 902, 174, 415, 50, 506]
WHOLESALE_8 = [165, 35, 80, 91, 56, 203, 834, 836, 247, 93]

# Forced colors paint over backgrounds. This names each thing on the page that's nothing but one, and
# that has come out the color of the page.
LOST_MARKS = """(() => {
  const page = getComputedStyle(document.body).backgroundColor
  const isLost = style =>
    style.backgroundColor == page && style.borderWidth == "0px"
      && parseFloat(style.width) * parseFloat(style.height) > 1
  return [...document.querySelectorAll("body :not(svg, svg *, input)")]
    .filter(it => it.checkVisibility())
    .flatMap(it => ["::before", "::after", ...(it.matches(":empty") ? [""] : [])]
      .filter(part => isLost(getComputedStyle(it, part)))
      .map(part => `<${it.localName} class="${it.className}">${part}`))
})()"""


class Tab:
    def __init__(self, requests, replies):
        self.requests, self.replies = requests, replies
        self.unread, self.last_id, self.session = b"", 0, {}
        target = self.call("Target.createTarget", url="about:blank")
        self.session = self.call("Target.attachToTarget", flatten=True, **target)

    def call(self, method, **params):
        self.last_id += 1
        request = {"id": self.last_id, "method": method, "params": params, **self.session}
        os.write(self.requests, json.dumps(request).encode() + b"\0")
        while True:
            while b"\0" not in self.unread:
                self.unread += os.read(self.replies, 1 << 16) or sys.exit("Chromium quit")
            message, self.unread = self.unread.split(b"\0", 1)
            reply = json.loads(message)
            if reply.get("id") == self.last_id:
                assert "error" not in reply, reply
                return reply["result"]

    def evaluate(self, script):
        reply = self.call("Runtime.evaluate", expression=script, returnByValue=True)
        assert "exceptionDetails" not in reply, reply
        return reply["result"].get("value")

    def wait_for(self, script):
        while not self.evaluate(f"!!({script})"):
            time.sleep(0.02)

    def visit(self, url):
        self.evaluate("window.isOld = true")
        self.call("Page.navigate", url=url)
        self.wait_for("!window.isOld && !location.search && document.querySelector('.panel')")

    def click(self, label):
        buttons = "[...document.querySelectorAll('button, [role=tab]')]"
        button = f"{buttons}.find(it => it.textContent == {json.dumps(label)})"
        self.wait_for(button)
        self.evaluate(f"{button}.click()")

    # Less motion skips each count, and draws a bar at its full height at once.
    def force_colors(self, theme):
        features = {
            "forced-colors": "active",
            "prefers-color-scheme": theme,
            "prefers-reduced-motion": "reduce",
        }
        listed = [{"name": name, "value": value} for name, value in features.items()]
        self.call("Emulation.setEmulatedMedia", features=listed)

    def boxes(self, selector):
        found = f"document.querySelectorAll({json.dumps(selector)})"
        self.wait_for(f"{found}.length")
        return self.evaluate(f"[...{found}].map(it => it.getBoundingClientRect().toJSON())")

    def color_at(self, x, y):
        clip = {"x": int(x), "y": int(y), "width": 1, "height": 1, "scale": 1}
        png = base64.b64decode(self.call("Page.captureScreenshot", clip=clip)["data"])
        at, packed = 8, b""
        while at < len(png):
            size = int.from_bytes(png[at : at + 4], "big")
            if png[at + 4 : at + 8] == b"IDAT":
                packed += png[at + 8 : at + 8 + size]
            at += size + 12
        # No PNG filter changes a picture's first pixel, which follows the filter's own byte.
        return tuple(zlib.decompress(packed)[1:4])

    def color_in(self, box):
        return self.color_at(box["x"] + box["width"] / 2, box["y"] + box["height"] / 2)


@contextlib.contextmanager
def open_tab(chromium):
    (its_input, requests), (replies, its_output) = os.pipe(), os.pipe()

    def connect():
        ends = [fcntl.fcntl(end, fcntl.F_DUPFD, 5) for end in (its_input, its_output)]
        os.dup2(ends[0], 3)
        os.dup2(ends[1], 4)

    with tempfile.TemporaryDirectory(ignore_cleanup_errors=True) as profile:
        flags = ["--headless", "--remote-debugging-pipe", f"--user-data-dir={profile}"]
        # Chromium won't start its sandbox for root.
        flags += ["--no-sandbox"] if os.geteuid() == 0 else []
        browser = subprocess.Popen(
            [chromium, *flags], preexec_fn=connect, close_fds=False, stderr=subprocess.DEVNULL
        )
        os.close(its_input)
        os.close(its_output)
        try:
            tab = Tab(requests, replies)
            size = {"width": 1280, "height": 1000, "deviceScaleFactor": 1, "mobile": False}
            tab.call("Emulation.setDeviceMetricsOverride", **size)
            yield tab
        finally:
            browser.terminate()
            browser.wait()


class Site(http.server.SimpleHTTPRequestHandler):
    def log_message(self, *_):
        pass


def lost_marks(tab):
    return [f"{mark} can't be seen" for mark in tab.evaluate(LOST_MARKS)]


def finish(tab, url, guesses):
    """Plays a whole day, and gives the faults of each screen on the way."""
    tab.visit(url)
    for i, guess in enumerate(guesses):
        yield from lost_marks(tab)
        tab.click("Next stack" if i else "Show the first stack")
        tab.wait_for("document.activeElement.matches('form input')")
        yield from lost_marks(tab)
        tab.call("Input.insertText", text=str(guess))
        tab.click("Count them")
    tab.click("See your day")
    tab.wait_for("document.querySelector('.receipt')")


def stands_out(color, background):
    return max(abs(one - other) for one, other in zip(color, background)) >= 128


def legend_faults(tab):
    phrases = tab.boxes(".legend li")
    background = tab.color_at(phrases[0]["left"] - 4, phrases[0]["top"])
    for phrase, drawn in zip(phrases, ["rect.seen", "rect.inside", ".guesses circle"], strict=True):
        mark = tab.color_at(phrase["left"] + 4, phrase["top"] + phrase["height"] / 2)
        meant = tab.color_in(tab.boxes(drawn)[-1])
        if mark != meant or not stands_out(mark, background):
            yield f"the legend's mark for {drawn} is {mark} on {background}, and that's {meant}"


def column_faults(tab):
    tab.click("Ledger")
    exact, doubled = tab.boxes(".column")
    if exact["height"] < 100 or abs(exact["height"] - 2 * doubled["height"]) > 1:
        yield "the column of 1000 isn't twice as tall as the column of 500"
    for column in (exact, doubled):
        color, background = tab.color_in(column), tab.color_at(column["left"] - 3, column["top"])
        if not stands_out(color, background):
            yield f"a column is {color} on {background}"


def faults_in(tab, origin, theme):
    tab.force_colors(theme)
    yield from finish(tab, f"{origin}/?wholesale=7", WHOLESALE_7)
    yield from finish(tab, f"{origin}/?wholesale=8", [2 * count for count in WHOLESALE_8])
    assert tab.evaluate("matchMedia('(forced-colors: active)').matches")
    yield from legend_faults(tab)
    yield from column_faults(tab)
    for button in ("Market stall", "Back room", "Ledger", "Start afresh"):
        tab.click(button)
        yield from lost_marks(tab)


def main():
    named = [os.environ.get("CHROME"), os.environ.get("CHROME_PATH"), "chromium", "google-chrome"]
    chromium = next(filter(None, map(shutil.which, filter(None, named))), None)
    if not chromium:
        with open(os.environ["SKIP_FILE"], "w") as reason:
            reason.write("It needs Chromium.")
        return 0

    signal.signal(signal.SIGALRM, lambda *_: sys.exit("It took over five minutes."))
    signal.alarm(300)
    site = functools.partial(Site, directory=os.environ["SITE"])
    server = http.server.ThreadingHTTPServer(("127.0.0.1", 0), site)
    threading.Thread(target=server.serve_forever, daemon=True).start()

    faults = []
    for theme in ("light", "dark"):
        with open_tab(chromium) as tab:
            found = faults_in(tab, f"http://127.0.0.1:{server.server_port}", theme)
            faults += [f"In the {theme} theme, {fault}." for fault in dict.fromkeys(found)]
    print("\n".join(faults) or "The charts can be read in high contrast, both light and dark.")
    return 1 if faults else 0


sys.exit(main())
