#!/usr/bin/env python3
"""Checks how a stretch's menus look: that the focus shows, and that those who are left don't fade."""
import json

from chromium import run_check
from pixels import COUNT_CHANGES, focused_name, shows_focus


def unmarked_in_popups(browser, stretch):
    """Opens everything in a stretch that opens, and names the entries that don't show the focus."""
    roles, unmarked = set(), []
    buttons = f"document.querySelectorAll('{stretch} [aria-haspopup]')"
    for button in range(browser.run(f"{buttons}.length")):
        browser.run(f"{buttons}[{button}].focus()")
        browser.press("ArrowDown")
        browser.settle()
        for _ in range(browser.run("document.activeElement.parentElement.childElementCount")):
            roles.add(browser.run("document.activeElement.role"))
            if not shows_focus(browser):
                unmarked.append(focused_name(browser))
            browser.press("ArrowDown")
        browser.press("Escape")
    assert roles == {"option", "menuitemcheckbox"}, roles
    return unmarked


def fades_last_name(browser, stretch):
    """Whether the first name in a list looks any different once all the others are crossed off."""
    browser.click(f"{stretch} .unseen")
    browser.run(f"window.entries = [...document.querySelectorAll('{stretch} [aria-checked]')]")
    browser.run("entries.at(-1).focus()")

    def first_entry():
        return browser.picture(browser.run("""{
          const { x, y, width, height } = entries[0].getBoundingClientRect();
          ({ x: x + scrollX, y: y + scrollY, width, height })
        }"""))

    before = first_entry()
    browser.run("entries.slice(1).forEach(entry => entry.click())")
    after = first_entry()
    assert browser.run("entries[0].disabled")
    browser.press("Escape")
    browser.click(".moves button:last-child")
    return browser.run(f"({COUNT_CHANGES})({json.dumps([before, after])}, 1.1)") > 0


def check(browser, url):
    browser.resize(1280)
    browser.open(f"{url}/?case=boiling-1")
    for scheme in ["light", "dark"]:
        browser.call("Emulation.setEmulatedMedia",
                     features=[{"name": "prefers-color-scheme", "value": scheme}])
        unmarked = unmarked_in_popups(browser, "#stretch-10")
        assert not unmarked, f"In {scheme}, the focus can't be seen on: {'; '.join(unmarked)}"
        assert not fades_last_name(browser, "#stretch-10"), f"In {scheme}, the last name is faded"


run_check(check)
