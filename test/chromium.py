"""Serves the built site and drives Chromium, for the scripts here to share."""
import functools
import http.server
import json
import os
import shutil
import signal
import subprocess
import tempfile
import threading


class Browser:
    """One tab of Chromium, which takes commands on descriptor 3 and answers on 4."""

    def __init__(self, profile):
        program = os.environ.get("CHROME") or os.environ.get("CHROME_PATH") or next(
            filter(shutil.which, ["chrome-headless-shell", "chromium", "google-chrome"]))
        flags = ["--headless", "--remote-debugging-pipe", f"--user-data-dir={profile}"]
        if os.geteuid() == 0:
            flags.append("--no-sandbox")  # Chromium won't start as root without this.
        self.process = subprocess.Popen(
            ["sh", "-c", 'exec "$@" 3<&0 4>&1 </dev/null >/dev/null 2>&1', "sh", program, *flags],
            stdin=subprocess.PIPE, stdout=subprocess.PIPE)
        self.unread, self.session = b"", {}
        target = self.call("Target.createTarget", url="about:blank")
        self.session = self.call("Target.attachToTarget", flatten=True, **target)

    def call(self, method, **params):
        command = {"id": 1, "method": method, "params": params, **self.session}
        self.process.stdin.write(json.dumps(command).encode() + b"\0")
        self.process.stdin.flush()
        while True:
            while b"\0" not in self.unread:
                more = self.process.stdout.read1()
                assert more, "Chromium stopped"
                self.unread += more
            message, self.unread = self.unread.split(b"\0", 1)
            reply = json.loads(message)
            if "id" in reply:
                assert "result" in reply and "exceptionDetails" not in reply["result"], reply
                return reply["result"]

    def run(self, code):
        reply = self.call("Runtime.evaluate", expression=code, awaitPromise=True, returnByValue=True)
        return reply["result"].get("value")

    def resize(self, width, height=800):
        self.call("Emulation.setDeviceMetricsOverride",
                  width=width, height=height, deviceScaleFactor=1, mobile=False)

    def set_touch_screen(self, has_touch):
        self.call("Emulation.setTouchEmulationEnabled", enabled=has_touch)

    def set_font_size(self, pixels):
        self.call("Page.setFontSizes", fontSizes={"standard": pixels})

    def settle(self):
        self.run("new Promise(requestAnimationFrame)"
                 ".then(() => document.getAnimations().forEach(each => each.finish()))")

    def open(self, url, becomes=None):
        self.run("window.is_old = true")
        self.call("Page.navigate", url=url)
        is_there = f"!window.is_old && location == '{becomes or url}'"
        while not self.run(f"{is_there} && document.querySelector('.suspect') != null"):
            pass

    def click(self, selector):
        self.run(f"document.querySelector('{selector}').click()")
        self.settle()

    def press(self, key):
        code = {"Tab": 9, "Escape": 27, "ArrowDown": 40}[key]
        for kind in ["keyDown", "keyUp"]:
            self.call("Input.dispatchKeyEvent", type=kind, key=key, windowsVirtualKeyCode=code)

    def is_solved(self):
        return self.run("document.querySelector('#finale') != null")

    def solve_by_hints(self):
        while not self.is_solved():
            self.run("document.querySelector('#hint-button').click()")
        self.settle()

    def picture(self, box):
        self.settle()
        return self.call("Page.captureScreenshot", clip={**box, "scale": 1})["data"]

    def close(self):
        self.process.stdin.close()  # Chromium quits when its pipe does.
        self.process.wait()


class Site(http.server.SimpleHTTPRequestHandler):
    def log_message(self, *_):
        pass


def run_check(check):
    """Calls `check` with a new browser and the site's address."""
    signal.alarm(600)
    server = http.server.ThreadingHTTPServer(
        ("127.0.0.1", 0), functools.partial(Site, directory=os.environ["SITE"]))
    threading.Thread(target=server.serve_forever, daemon=True).start()
    with tempfile.TemporaryDirectory(ignore_cleanup_errors=True) as profile:
        browser = Browser(profile)
        try:
            check(browser, f"http://127.0.0.1:{server.server_port}")
        finally:
            browser.close()
