#!/usr/bin/env python3
"""Checks that someone with only a keyboard can see where the focus is, and who's left in a list.

A page test can't read pixels, so this drives Chromium itself. It takes a picture of each control
with the focus and without it, and counts the pixels that changed enough to see.
"""
import json

from chromium import run_check

# WCAG asks this of a focus indicator.
LEAST_CONTRAST = 3

# Runs in the page, since the browser can decode its own pictures.
COUNT_CHANGES = """async (pictures, least) => {
  const linear = c => c <= 10 ? c / 3294.6 : ((c / 255 + 0.055) / 1.055) ** 2.4;
  const [a, b] = await Promise.all(pictures.map(async text => {
    const bytes = Uint8Array.from(atob(text), c => c.charCodeAt(0));
    const image = await createImageBitmap(new Blob([bytes]));
    const canvas = new OffscreenCanvas(image.width, image.height).getContext("2d");
    canvas.drawImage(image, 0, 0);
    return canvas.getImageData(0, 0, image.width, image.height).data;
  }));
  const light = (p, i) =>
    0.2126 * linear(p[i]) + 0.7152 * linear(p[i + 1]) + 0.0722 * linear(p[i + 2]) + 0.05;
  let count = 0;
  for (let i = 0; i < a.length; i += 4) {
    const ratio = light(a, i) / light(b, i);
    if (ratio >= least || 1 / ratio >= least) count++;
  }
  return count;
}"""


def focused_name(browser):
    return browser.run("document.activeElement.ariaLabel ?? document.activeElement.innerText")


def shows_focus(browser):
    """Whether the focus changes as many pixels as lie along its control's two shorter sides.

    The longer sides don't count, since a slider's ring goes round just its thumb.
    """
    box = browser.run("""{
      window.control = document.activeElement;
      control.scrollIntoView({ block: "center", behavior: "instant" });
      const { x, y, width, height } = control.getBoundingClientRect();
      ({ x: x + scrollX - 5, y: y + scrollY - 5, width: width + 10, height: height + 10 })
    }""")
    focused = browser.picture(box)
    browser.run("control.blur()")
    blurred = browser.picture(box)
    browser.run("control.focus()")
    changes = browser.run(f"({COUNT_CHANGES})({json.dumps([focused, blurred])}, {LEAST_CONTRAST})")
    return changes >= 2 * min(box["width"], box["height"])


def unmarked_stops(browser, expected):
    """Presses Tab all the way round, and names the controls that don't show the focus."""
    names, unmarked = [], []
    browser.run("window.passed = new Set(); document.activeElement.blur()")
    while True:
        browser.press("Tab")
        if browser.run("document.activeElement == document.body"):
            continue
        if browser.run("passed.has(document.activeElement) || !passed.add(document.activeElement)"):
            break
        names.append(focused_name(browser))
        if not shows_focus(browser):
            unmarked.append(names[-1])
    assert set(expected) <= set(names), f"Tab only reached {names}"
    return unmarked


def unmarked_in_popups(browser, stretch):
    """Opens everything in a stretch that opens, and names the entries that don't show the focus."""
    roles, unmarked = set(), []
    buttons = f"document.querySelectorAll('{stretch} [aria-haspopup]')"
    for button in range(browser.run(f"{buttons}.length")):
        browser.run(f"{buttons}[{button}].focus()")
        browser.press("ArrowDown")
        browser.settle()
        for _ in range(browser.run("document.activeElement.parentElement.childElementCount")):
            roles.add(browser.run("document.activeElement.role"))
            if not shows_focus(browser):
                unmarked.append(focused_name(browser))
            browser.press("ArrowDown")
        browser.press("Escape")
    assert roles == {"option", "menuitemcheckbox"}, roles
    return unmarked


def fades_last_name(browser, stretch):
    """Whether the first name in a list looks any different once all the others are crossed off."""
    browser.click(f"{stretch} .unseen")
    browser.run(f"window.entries = [...document.querySelectorAll('{stretch} [aria-checked]')]")
    browser.run("entries.at(-1).focus()")

    def first_entry():
        return browser.picture(browser.run("""{
          const { x, y, width, height } = entries[0].getBoundingClientRect();
          ({ x: x + scrollX, y: y + scrollY, width, height })
        }"""))

    before = first_entry()
    browser.run("entries.slice(1).forEach(entry => entry.click())")
    after = first_entry()
    assert browser.run("entries[0].disabled")
    browser.press("Escape")
    browser.click(".moves button:last-child")
    return browser.run(f"({COUNT_CHANGES})({json.dumps([before, after])}, 1.1)") > 0


def check(browser, url):
    unmarked, faded = {}, []
    for number, scheme in enumerate(["light", "dark"], start=1):
        browser.call("Emulation.setEmulatedMedia",
                     features=[{"name": "prefers-color-scheme", "value": scheme}])
        browser.resize(390)
        browser.open(f"{url}/?case=mild-{number}")
        unmarked[f"a phone, {scheme}"] = unmarked_stops(browser, ["Mon", "Fri"])
        browser.resize(1280)
        unmarked[f"a blank case, {scheme}"] = unmarked_stops(
            browser, ["Monday afternoon, 1st visit", "Hint"])
        for button in ["#hint-button", "#hint-button", ".why button"]:
            browser.click(button)
        line = browser.run("document.querySelector('#working button').innerText")
        unmarked[f"a working, {scheme}"] = unmarked_stops(browser, ["Why?", line])
        browser.click("#working button")
        unmarked[f"a pressed line, {scheme}"] = unmarked_stops(browser, [line])
        while browser.run("document.querySelector('#finale') == null"):
            browser.click("#hint-button")
        unmarked[f"a solved case, {scheme}"] = unmarked_stops(browser, ["Undo", "Replay the week"])
        browser.click(".masthead button")
        unmarked[f"the help, {scheme}"] = unmarked_stops(browser, ["To the case"])
        browser.open(f"{url}/?case=boiling-1")
        unmarked[f"a menu or a list, {scheme}"] = unmarked_in_popups(browser, "#stretch-10")
        if fades_last_name(browser, "#stretch-10"):
            faded.append(scheme)

    for screen, names in unmarked.items():
        if names:
            print(f"In {screen}, the focus can't be seen on: {'; '.join(names)}")
    if faded:
        print(f"The last name left in a list is faded, in {' and '.join(faded)}")
    assert not any(unmarked.values()) and not faded


run_check(check)
