#!/usr/bin/env python3
"""Checks that someone with only a keyboard can see where the focus is.

A page test can't read pixels, so this drives Chromium itself. It takes a picture of each control
with the focus and without it, and counts the pixels that changed enough to see.
"""
import functools
import http.server
import json
import os
import shutil
import signal
import subprocess
import tempfile
import threading

# WCAG asks this of a focus indicator.
LEAST_CONTRAST = 3

# Runs in the page, since the browser can decode its own pictures.
COUNT_CHANGES = """async (pictures, least) => {
  const linear = c => c <= 10 ? c / 3294.6 : ((c / 255 + 0.055) / 1.055) ** 2.4;
  const [a, b] = await Promise.all(pictures.map(async text => {
    const bytes = Uint8Array.from(atob(text), c => c.charCodeAt(0));
    const image = await createImageBitmap(new Blob([bytes]));
    const canvas = new OffscreenCanvas(image.width, image.height).getContext("2d");
    canvas.drawImage(image, 0, 0);
    return canvas.getImageData(0, 0, image.width, image.height).data;
  }));
  const light = (p, i) =>
    0.2126 * linear(p[i]) + 0.7152 * linear(p[i + 1]) + 0.0722 * linear(p[i + 2]) + 0.05;
  let count = 0;
  for (let i = 0; i < a.length; i += 4) {
    const ratio = light(a, i) / light(b, i);
    if (ratio >= least || 1 / ratio >= least) count++;
  }
  return count;
}"""


class Browser:
    """One tab of Chromium, which takes commands on descriptor 3 and answers on 4."""

    def __init__(self, profile):
        program = os.environ.get("CHROME") or os.environ.get("CHROME_PATH") or next(
            filter(shutil.which, ["chrome-headless-shell", "chromium", "google-chrome"]))
        flags = ["--headless", "--remote-debugging-pipe", f"--user-data-dir={profile}"]
        if os.geteuid() == 0:
            flags.append("--no-sandbox")  # Chromium won't start as root without this.
        self.process = subprocess.Popen(
            ["sh", "-c", 'exec "$@" 3<&0 4>&1 </dev/null >/dev/null 2>&1', "sh", program, *flags],
            stdin=subprocess.PIPE, stdout=subprocess.PIPE)
        self.unread, self.session = b"", {}
        target = self.call("Target.createTarget", url="about:blank")
        self.session = self.call("Target.attachToTarget", flatten=True, **target)

    def call(self, method, **params):
        command = {"id": 1, "method": method, "params": params, **self.session}
        self.process.stdin.write(json.dumps(command).encode() + b"\0")
        self.process.stdin.flush()
        while True:
            while b"\0" not in self.unread:
                more = self.process.stdout.read1()
                assert more, "Chromium stopped"
                self.unread += more
            message, self.unread = self.unread.split(b"\0", 1)
            reply = json.loads(message)
            if "id" in reply:
                assert "result" in reply and "exceptionDetails" not in reply["result"], reply
                return reply["result"]

    def run(self, code):
        reply = self.call("Runtime.evaluate", expression=code, awaitPromise=True, returnByValue=True)
        return reply["result"].get("value")

    def resize(self, width):
        self.call("Emulation.setDeviceMetricsOverride",
                  width=width, height=800, deviceScaleFactor=1, mobile=False)

    def settle(self):
        self.run("new Promise(requestAnimationFrame)"
                 ".then(() => document.getAnimations().forEach(each => each.finish()))")

    def open(self, url):
        self.call("Page.navigate", url=url)
        while not self.run(f"location == '{url}' && document.querySelector('.suspect') != null"):
            pass

    def click(self, selector):
        self.run(f"document.querySelector('{selector}').click()")
        self.settle()

    def press(self, key):
        code = {"Tab": 9, "Escape": 27, "ArrowDown": 40}[key]
        for kind in ["keyDown", "keyUp"]:
            self.call("Input.dispatchKeyEvent", type=kind, key=key, windowsVirtualKeyCode=code)

    def picture(self, box):
        self.settle()
        return self.call("Page.captureScreenshot", clip={**box, "scale": 1})["data"]

    def close(self):
        self.process.stdin.close()  # Chromium quits when its pipe does.
        self.process.wait()


def focused_name(browser):
    return browser.run("document.activeElement.ariaLabel ?? document.activeElement.innerText")


def shows_focus(browser):
    """Whether the focus changes as many pixels as lie along its control's two shorter sides.

    The longer sides don't count, since a slider's ring goes round just its thumb.
    """
    box = browser.run("""{
      window.control = document.activeElement;
      control.scrollIntoView({ block: "center", behavior: "instant" });
      const { x, y, width, height } = control.getBoundingClientRect();
      ({ x: x + scrollX - 5, y: y + scrollY - 5, width: width + 10, height: height + 10 })
    }""")
    focused = browser.picture(box)
    browser.run("control.blur()")
    blurred = browser.picture(box)
    browser.run("control.focus()")
    changes = browser.run(f"({COUNT_CHANGES})({json.dumps([focused, blurred])}, {LEAST_CONTRAST})")
    return changes >= 2 * min(box["width"], box["height"])


def unmarked_stops(browser, expected):
    """Presses Tab all the way round, and names the controls that don't show the focus."""
    names, unmarked = [], []
    browser.run("window.passed = new Set(); document.activeElement.blur()")
    while True:
        browser.press("Tab")
        if browser.run("document.activeElement == document.body"):
            continue
        if browser.run("passed.has(document.activeElement) || !passed.add(document.activeElement)"):
            break
        names.append(focused_name(browser))
        if not shows_focus(browser):
            unmarked.append(names[-1])
    assert set(expected) <= set(names), f"Tab only reached {names}"
    return unmarked


def unmarked_in_list(browser):
    """Opens a list of who didn't pass, and names its first entry if that doesn't show the focus."""
    browser.run("document.querySelector('button.unseen').focus()")
    browser.press("ArrowDown")
    browser.settle()
    assert browser.run("document.activeElement.role") == "menuitemcheckbox"
    unmarked = [] if shows_focus(browser) else [focused_name(browser)]
    browser.press("Escape")
    return unmarked


def check(browser, url):
    unmarked = {}
    for number, scheme in enumerate(["light", "dark"], start=1):
        browser.call("Emulation.setEmulatedMedia",
                     features=[{"name": "prefers-color-scheme", "value": scheme}])
        browser.resize(390)
        browser.open(f"{url}/?case=mild-{number}")
        unmarked[f"a phone, {scheme}"] = unmarked_stops(browser, ["Mon", "Fri"])
        browser.resize(1280)
        unmarked[f"a blank case, {scheme}"] = unmarked_stops(
            browser, ["Monday afternoon, 1st visit", "Hint"])
        unmarked[f"a list, {scheme}"] = unmarked_in_list(browser)
        for button in ["#hint-button", "#hint-button", ".why button"]:
            browser.click(button)
        line = browser.run("document.querySelector('#working button').innerText")
        unmarked[f"a working, {scheme}"] = unmarked_stops(browser, ["Why?", line])
        browser.click("#working button")
        unmarked[f"a pressed line, {scheme}"] = unmarked_stops(browser, [line])
        while browser.run("document.querySelector('#finale') == null"):
            browser.click("#hint-button")
        unmarked[f"a solved case, {scheme}"] = unmarked_stops(browser, ["Undo", "Replay the week"])
        browser.click(".masthead button")
        unmarked[f"the help, {scheme}"] = unmarked_stops(browser, ["To the case"])

    for screen, names in unmarked.items():
        if names:
            print(f"In {screen}, the focus can't be seen on: {'; '.join(names)}")
    assert not any(unmarked.values())


class Site(http.server.SimpleHTTPRequestHandler):
    def log_message(self, *_):
        pass


signal.alarm(240)
server = http.server.ThreadingHTTPServer(
    ("127.0.0.1", 0), functools.partial(Site, directory=os.environ["SITE"]))
threading.Thread(target=server.serve_forever, daemon=True).start()
with tempfile.TemporaryDirectory(ignore_cleanup_errors=True) as profile:
    browser = Browser(profile)
    try:
        check(browser, f"http://127.0.0.1:{server.server_port}")
    finally:
        browser.close()
