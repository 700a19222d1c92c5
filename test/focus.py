#!/usr/bin/env python3
"""Checks that someone with only a keyboard can see where the focus is.

A page test can't read pixels, so this drives Chromium itself. It takes a picture of each control
with the focus and without it, and counts the pixels that changed enough to see.
"""
from chromium import run_check
from pixels import focused_name, shows_focus


def unmarked_stops(browser, expected):
    """Presses Tab all the way round, and names the controls that don't show the focus."""
    names, unmarked = [], []
    browser.run("window.passed = new Set(); document.activeElement.blur()")
    while True:
        browser.press("Tab")
        if browser.run("document.activeElement == document.body"):
            continue
        if browser.run("passed.has(document.activeElement) || !passed.add(document.activeElement)"):
            break
        names.append(focused_name(browser))
        if not shows_focus(browser):
            unmarked.append(names[-1])
    assert set(expected) <= set(names), f"Tab only reached {names}"
    return unmarked


def check(browser, url):
    unmarked = {}
    for number, scheme in enumerate(["light", "dark"], start=1):
        browser.call("Emulation.setEmulatedMedia",
                     features=[{"name": "prefers-color-scheme", "value": scheme}])
        browser.resize(390)
        browser.open(f"{url}/?case=mild-{number}")
        unmarked[f"a phone, {scheme}"] = unmarked_stops(browser, ["Mon", "Fri"])
        browser.resize(1280)
        unmarked[f"a blank case, {scheme}"] = unmarked_stops(
            browser, ["Monday afternoon, 1st visit", "Hint"])
        for button in ["#hint-button", "#hint-button", ".why button"]:
            browser.click(button)
        line = browser.run("document.querySelector('#working button').innerText")
        unmarked[f"a working, {scheme}"] = unmarked_stops(browser, ["Why?", line])
        browser.click("#working button")
        unmarked[f"a pressed line, {scheme}"] = unmarked_stops(browser, [line])
        browser.solve_by_hints()
        unmarked[f"a solved case, {scheme}"] = unmarked_stops(browser, ["Undo", "Replay the week"])
        browser.click(".masthead button")
        unmarked[f"the help, {scheme}"] = unmarked_stops(browser, ["To the case"])

    for screen, names in unmarked.items():
        if names:
            print(f"In {screen}, the focus can't be seen on: {'; '.join(names)}")
    assert not any(unmarked.values())


run_check(check)
