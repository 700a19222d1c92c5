#!/usr/bin/env python3
"""Checks that a pressed degree stays where it was, in drawn windows, notes and scrolls.

A page test has no scroll bars and can't change the font size, and either could move a degree.
"""
import json
import random

from chromium import run_check

MOST_PIXELS = 2

# The tall ones have room for the whole page, or nearly, so there's little or nothing to scroll.
WINDOWS = [(360, 740), (390, 844), (740, 360), (820, 1180), (820, 1500), (844, 390),
           (1366, 650), (1366, 800), (1366, 1150), (1920, 1080), (1920, 1250)]

# Presses one of the degrees that are in sight, twice. Gives its name and how far each press left it
# from where it began.
PRESS_TWICE = """async pick => {
  const in_sight = [...document.querySelectorAll(".scale button")].filter(degree => {
    const { x, y, width, height } = degree.getBoundingClientRect();
    return document.elementFromPoint(x + width / 2, y + height / 2) == degree;
  });
  const degree = in_sight[Math.floor(pick * in_sight.length)], moves = [];
  if (!degree) return [null, moves];
  const spot = degree.getBoundingClientRect(), had_ending = !!document.querySelector("#finale");
  for (const _ of [1, 2]) {
    degree.focus({ preventScroll: true });
    degree.click();
    for (const _ of [1, 2]) await new Promise(requestAnimationFrame);
    if (!!document.querySelector("#finale") != had_ending) break;
    const box = degree.getBoundingClientRect();
    moves.push(Math.max(Math.abs(box.x - spot.x), Math.abs(box.y - spot.y)));
  }
  return [degree.ariaLabel, moves];
}"""


def click_any(browser, rng, selector):
    browser.run(f"""{{
      const all = document.querySelectorAll({json.dumps(selector)});
      all[Math.floor({rng.random()} * all.length)]?.click();
    }}""")


def play_a_little(browser, rng):
    """Leaves objections to come and go, and perhaps a hint, its working and a look."""
    for _ in range(rng.randrange(3)):
        click_any(browser, rng, rng.choice([".seen", ".scale button", ".suspects header button"]))
    steps = ["#hint-button", "#hint-button", ".why > button", "#working button"]
    for selector in steps[:rng.choice([0, 0, 1, 2, 3, 4])]:
        click_any(browser, rng, selector)


def scroll_anywhere(browser, rng):
    for scroller in ["html", "aside"]:
        share = rng.choice([0, 1, rng.random(), rng.random()])
        browser.run(f"""{{
          const box = document.querySelector("{scroller}");
          box.scrollTop = {share} * (box.scrollHeight - box.clientHeight);
        }}""")
    browser.settle()


def check(browser, url):
    presses, moved = 0, []
    for seed in range(2 * len(WINDOWS)):
        rng = random.Random(seed)
        window, font_size = WINDOWS[seed // 2], [16, 16, 20, 16, 24][seed % 5]
        case = f"{rng.choice(['mild', 'warm', 'heated', 'boiling'])}-{seed + 1}"
        browser.resize(*window)
        browser.set_font_size(font_size)
        browser.set_touch_screen(rng.random() < 0.5)
        browser.open(f"{url}/?case={case}")
        if seed % 3 == 0:
            browser.run("Storage.prototype.setItem = () => { throw new Error('full') }")
        if seed % 7 == 0:
            browser.solve_by_hints()
            browser.click(".suspects header button:last-child")
        for _ in range(8):
            if not browser.is_solved():
                play_a_little(browser, rng)
            scroll_anywhere(browser, rng)
            name, moves = browser.run(f"({PRESS_TWICE})({rng.random()})")
            presses += len(moves)
            if any(move > MOST_PIXELS for move in moves):
                moved.append(f"On {case} at {window} with a font of {font_size}, "
                             f"“{name}” moved by {[round(move) for move in moves]}.")

    print("\n".join(moved))
    assert not moved, f"{len(moved)} degrees moved, in {presses} presses"
    assert presses > 250, f"only {presses} presses were tried"


run_check(check)
