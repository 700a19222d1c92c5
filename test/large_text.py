#!/usr/bin/env python3
"""Checks that the page fits its window with large text. A page test can't set the font size."""
from chromium import run_check

# Describes whatever scrolls sideways but the days, is cut off, or runs into the next degree.
FAULTS = """{
  const faults = [], width = document.documentElement.clientWidth;
  const name = element => `${element.localName} “${element.textContent.slice(0, 20)}”`;
  const words_of = node => {
    const range = new Range();
    range.selectNodeContents(node);
    return range.getBoundingClientRect();
  };

  for (const element of document.querySelectorAll(":not(.week, .sr-only, svg, svg *)")) {
    const clips = element.localName == "html" || getComputedStyle(element).overflowX != "visible";
    if (clips && element.scrollWidth > element.clientWidth) faults.push(`${name(element)} scrolls`);
    if (element.closest(".week") && !element.closest(".floating-panel")) continue;
    const sheet = element.closest("button, .sheet, dialog")?.getBoundingClientRect();
    const left = Math.max(0, sheet?.left ?? 0), right = Math.min(width, sheet?.right ?? width);
    for (const node of element.childNodes) {
      if (node.nodeType != Node.TEXT_NODE) continue;
      const words = words_of(node);
      if (words.width > 0 && (words.left < left - 1 || words.right > right + 1))
        faults.push(`${name(element)} is cut off`);
    }
  }

  // A space is about 0.3 of the font's size, and the degrees' font is 0.75 of the browser's.
  const size = 0.75 * parseFloat(getComputedStyle(document.documentElement).fontSize);
  for (const degree of document.querySelectorAll(".scale button")) {
    const words = words_of(degree), before = words_of(degree.previousElementSibling);
    if (words.height < size) faults.push(`${name(degree)} has shrunk`);
    if (words.top < before.bottom && words.left - before.right < 0.4 * size)
      faults.push(`${name(degree)} runs into what's before it`);
  }
  [...new Set(faults)]
}"""


def check(browser, url):
    found = {}
    for font_size in [20, 24]:
        browser.set_font_size(font_size)
        browser.resize(360)
        browser.open(f"{url}/?case=boiling-1")
        found[f"At {font_size}"] = browser.run(FAULTS)

    for screen, faults in found.items():
        if faults:
            print(f"{screen}: {'; '.join(faults[:6])}")
    assert not any(found.values())


run_check(check)
