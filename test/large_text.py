#!/usr/bin/env python3
"""Checks that the page fits its window with large text. A page test can't set the font size."""
from chromium import run_check

# Describes whatever scrolls sideways but the days, is cut off, or runs into the next degree.
FAULTS = """{
  document.getAnimations().forEach(each => each.finish());
  const faults = [], width = document.documentElement.clientWidth;
  const name = element => `${element.localName} “${element.textContent.trim().slice(0, 20)}”`;
  const words_of = node => {
    const range = new Range();
    range.selectNodeContents(node);
    return range.getBoundingClientRect();
  };

  for (const element of document.querySelectorAll(":not(.week, .sr-only, svg, svg *)")) {
    const clips = element.localName == "html" || getComputedStyle(element).overflowX != "visible";
    if (clips && element.scrollWidth > element.clientWidth) faults.push(`${name(element)} scrolls`);
    if (element.closest(".week") && !element.closest(".floating-panel")) continue;
    const sheet = element.closest("button, .sheet, dialog")?.getBoundingClientRect();
    const left = Math.max(0, sheet?.left ?? 0), right = Math.min(width, sheet?.right ?? width);
    for (const node of element.childNodes) {
      if (node.nodeType != Node.TEXT_NODE) continue;
      const words = words_of(node);
      if (words.width > 0 && (words.left < left - 1 || words.right > right + 1))
        faults.push(`${name(element)} is cut off`);
    }
  }

  // A space is about 0.3 of the font's size, and the degrees' font is 0.75 of the browser's.
  const size = 0.75 * parseFloat(getComputedStyle(document.documentElement).fontSize);
  for (const degree of document.querySelectorAll(".scale button")) {
    const words = words_of(degree), before = words_of(degree.previousElementSibling);
    if (words.height < size) faults.push(`${name(degree)} has shrunk`);
    if (words.top < before.bottom && words.left - before.right < 0.4 * size)
      faults.push(`${name(degree)} runs into what's before it`);
  }
  [...new Set(faults)]
}"""


# The layout changes at widths that depend on the font, so these are in its units too.
WIDTHS_IN_EMS = [16, 18, 20, 21, 22, 24, 27, 32, 40, 52, 53]


def screens(browser, url):
    """Goes through everything that the page can show, and names each."""
    browser.run("localStorage.clear()")
    browser.open(f"{url}/?case=boiling-999999")
    browser.click(".suspects header button:nth-child(2)")
    for person in range(6):
        browser.click(f"#degree-{person}-low-22")
        browser.click(f"#degree-{person}-high-24")
    yield "the longest ranges"
    browser.click(".moves button:last-child")
    for button in ["#hint-button", "#hint-button", ".why button", "#working button"]:
        browser.click(button)
    yield "a working"
    browser.solve_by_hints()
    yield "the ending"
    browser.click(".replay button")
    yield "the replay"
    browser.open(f"{url}/?case=hot-3", becomes=f"{url}/?case=boiling-999999")
    browser.click(".moves button:last-child")
    yield "a notice"
    popups = {"a list": "button.unseen", "a menu": ".slot", "the help": ".masthead button"}
    for screen, button in popups.items():
        browser.resize(360)
        browser.run(f"document.querySelector('{button}').scrollIntoView()")
        browser.click(button)
        yield screen
        browser.press("Escape")


def check(browser, url):
    found = {}
    browser.open(f"{url}/?case=boiling-1")

    # A touch screen has larger words and buttons.
    for font_size, has_touch in [(16, True), (20, True), (24, True), (24, False)]:
        browser.set_font_size(font_size)
        browser.set_touch_screen(has_touch)
        setting = f"with a font of {font_size} and a {'finger' if has_touch else 'mouse'}"
        widths = [360] + [ems * font_size for ems in WIDTHS_IN_EMS if ems * font_size > 360]
        for screen in screens(browser, url):
            for width in widths[:1] if screen in ["a list", "a menu"] else widths:
                browser.resize(width)
                found[f"In {screen}, at {width} {setting}"] = browser.run(FAULTS)
        browser.resize(360)
        browser.open(f"{url}/?case=boiling-1")
        found[f"In Boiling 1, {setting}"] = browser.run(FAULTS)

    for screen, faults in found.items():
        if faults:
            print(f"{screen}: {'; '.join(faults[:6])}")
    assert not any(found.values()), f"{sum(map(bool, found.values()))} of {len(found)} don't fit"


run_check(check)
