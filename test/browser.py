"""Drives the built page in Chromium, for the scripts beside this file."""
import functools
import http.server
import json
import os
import pathlib
import shutil
import signal
import subprocess
import sys
import tempfile
import threading
import time


class Browser:
    """One tab of Chromium, driven through its debugging pipe."""

    def __init__(self, profile):
        named = [os.environ.get("CHROME"), os.environ.get("CHROME_PATH")]
        usual = ["chrome-headless-shell", "chromium", "chromium-browser", "google-chrome"]
        program = next(filter(None, named + [shutil.which(name) for name in usual]), None)
        if program is None:
            sys.exit("This test needs Chromium.")

        # A partial repaint smooths edges differently, so one picture could give two screenshots.
        flags = ["--headless", "--remote-debugging-pipe", "--disable-background-networking",
                 "--disable-partial-raster", f"--user-data-dir={profile}"]
        if os.environ.get("STET_NO_BROWSER_SANDBOX") == "1":
            flags.append("--no-sandbox")

        # Chromium wants the pipe as files 3 and 4.
        self.process = subprocess.Popen(
            ["sh", "-c", 'exec "$@" 3<&0 4>&1 </dev/null >/dev/null 2>&1', "sh", program, *flags],
            stdin=subprocess.PIPE, stdout=subprocess.PIPE)
        self.last_id = 0
        self.session = {}

    def open(self, address):
        target = self.call("Target.createTarget", url="about:blank")
        self.session = self.call("Target.attachToTarget", flatten=True, **target)
        self.call("Page.navigate", url=address)

    def close(self):
        self.process.terminate()
        self.process.wait()

    def call(self, method, **params):
        self.last_id += 1
        request = {"id": self.last_id, "method": method, "params": params, **self.session}
        self.process.stdin.write(json.dumps(request).encode() + b"\0")
        self.process.stdin.flush()
        while (reply := self.receive()).get("id") != self.last_id:
            pass
        if "error" in reply or "exceptionDetails" in reply["result"]:
            sys.exit(f"{method} failed: {reply}")
        return reply["result"]

    def receive(self):
        message = bytearray()
        while (byte := self.process.stdout.read(1)) != b"\0":
            if not byte:
                sys.exit("Chromium stopped.")
            message += byte
        return json.loads(message)

    def evaluate(self, code):
        answer = self.call("Runtime.evaluate", expression=code, returnByValue=True, awaitPromise=True)
        return answer["result"].get("value")

    def wait_until(self, condition):
        while not self.evaluate(condition):
            time.sleep(0.05)

    def resize(self, width, height):
        self.call("Emulation.setDeviceMetricsOverride",
                  width=width, height=height, deviceScaleFactor=1, mobile=False)

    def set_media(self, media, motion):
        features = [{"name": "prefers-reduced-motion", "value": motion}]
        self.call("Emulation.setEmulatedMedia", media=media, features=features)


def settle(browser):
    """Waits until the easel shows the same pose as the sheet."""
    browser.wait_until("""(([easel, sheet]) => sheet && easel.getAttribute('d') == sheet.getAttribute('d'))
      (document.querySelectorAll('#easel .plumb-line, .pose[aria-pressed=true] .plumb-line'))""")


def open_pose(browser, number):
    browser.evaluate(f"document.querySelector('[aria-label=\"Edit pose {number}\"]').click()")
    settle(browser)


def hover(browser, x, y):
    browser.call("Input.dispatchMouseEvent", type="mouseMoved", x=x, y=y)


def trace(browser, tool, places):
    """Puts a "mouse", "pen" or "finger" down at the first place, and lifts it at the last.

    A place is (x, y) in pixels of the window, and just one makes a click or a tap.
    """
    first, *rest = [{"x": x, "y": y} for x, y in places]
    if tool == "finger":
        touch = functools.partial(browser.call, "Input.dispatchTouchEvent")
        touch(type="touchStart", touchPoints=[first])
        for place in rest:
            touch(type="touchMove", touchPoints=[place])
        touch(type="touchEnd", touchPoints=[])
    else:
        mouse = functools.partial(browser.call, "Input.dispatchMouseEvent", button="left", pointerType=tool)
        mouse(type="mousePressed", clickCount=1, **first)
        for place in rest:
            mouse(type="mouseMoved", **place)
        mouse(type="mouseReleased", clickCount=1, **(rest[-1] if rest else first))


def on_screen(browser, x, y):
    """Finds the pixel for a point that's in centimeters from the middle of the beam."""
    place = browser.evaluate(f"""new DOMPoint({x}, {-y})
      .matrixTransform(document.querySelector('#easel').getScreenCTM()).toJSON()""")
    return place["x"], place["y"]


def sweep(browser, points):
    """Draws a stroke through points that are in centimeters from the middle of the beam."""
    trace(browser, "mouse", [on_screen(browser, x, y) for x, y in points])
    settle(browser)


def press(browser, label):
    browser.evaluate(f"""[...document.querySelectorAll('button')]
      .find(button => button.textContent == '{label}').click()""")


def open_saved_file(browser, folder):
    browser.call("Page.setDownloadBehavior", behavior="allow", downloadPath=folder)
    press(browser, "Save SVG")
    file = pathlib.Path(folder, "reference-sheet.svg")
    while not file.exists():
        time.sleep(0.05)
    browser.call("Page.navigate", url=file.as_uri())
    browser.wait_until("document.documentElement.tagName == 'svg' && document.readyState == 'complete'")


class QuietFiles(http.server.SimpleHTTPRequestHandler):
    def log_message(self, *_):
        pass


def run(check):
    """Serves the page, and calls `check` with a tab that has it open."""
    signal.signal(signal.SIGALRM, lambda *_: sys.exit("The page didn't settle in five minutes."))
    signal.alarm(300)
    files = functools.partial(QuietFiles, directory=os.environ["SITE"])
    server = http.server.ThreadingHTTPServer(("127.0.0.1", 0), files)
    threading.Thread(target=server.serve_forever, daemon=True).start()
    with tempfile.TemporaryDirectory(ignore_cleanup_errors=True) as profile:
        browser = Browser(profile)
        try:
            browser.open(f"http://127.0.0.1:{server.server_port}/")
            browser.resize(1280, 800)
            check(browser)
        finally:
            browser.close()
