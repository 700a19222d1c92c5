// What's in view along with a hint or its working, which only Chromium can tell.
import test_tabs { BoundingBox, BrowserTab, becomes_true, css, wait }
import ../playing { open_case, told_hint }

with test_tabs

const last_line = "#working li:last-child button"

// A scroll is by whole pixels, and a box needn't be.
fn holds(outer: BoundingBox, inner: BoundingBox) -> Bool {
  outer.x - 1.0 < inner.x
    and outer.y - 1.0 < inner.y
    and inner.x + inner.width < outer.x + outer.width + 1.0
    and inner.y + inner.height < outer.y + outer.height + 1.0
}

fn window_of(width: Int, height: Int) -> BoundingBox {
  BoundingBox { x: 0.0, y: 0.0, width: F64(width), height: F64(height) }
}

fn shows_it_all(tab: BrowserTab, width: Int, height: Int) -> Bool {
  window = window_of(width, height)
  becomes_true(10s, () => {
    line = tab.bounding_box(css(`#working [aria-pressed="true"]`))
    buttons = [tab.bounding_box("Why?"), tab.bounding_box("Put it in my notes")]
    week =
      [".day:has(.looking) .chart", ".stretch.looking"].map(part => tab.bounding_box(css(part)))
    holds(tab.bounding_box(css("#working")), line)
      and holds(window, line)
      and buttons.all(box => holds(window, box) and holds(tab.bounding_box(css("aside")), box))
      and week.all(box => holds(window, box))
  })
}

test "on a phone, a pressed line brings back its day" {
  set_time_limit(120s)
  tab = told_hint("heated-1", 22)
  tab.resize(390, 844)
  for button in ["Why?", "Fri"] { tab.click(button) }
  expect becomes_true(10s, () => tab.attribute("Fri", "aria-pressed") == "true")
  tab.click(css(last_line))
  expect shows_it_all(tab, 390, 844)
  expect tab.texts(css(`.day-buttons [aria-pressed="true"]`)) == ["Tue"]
  expect tab.texts(css("#day-1 .looking .name")) == ["Gus", "Ben", "Finn"]
}

// Each of these hints is about a day that's as tall as any in its week.
test "a line stays under the finger, though its look makes the week taller" {
  set_time_limit(120s)
  (code, number) = each(("mild-1", 14), ("heated-118", 18))
  tab = told_hint(code, number)
  tab.resize(390, 844)
  tab.scroll_by(css("html"), 0.0, -5000.0)
  wait(1s)
  tab.click("Why?")
  tab.focus(css(last_line))
  wait(1s)
  (line, week) = (tab.bounding_box(css(last_line)), tab.bounding_box(css(".week")))

  // Otherwise the page would have to move, to bring the day into view.
  expect week.y >= 0.0
  for is_looking in [true, false] {
    tab.click(css(last_line))
    wait(1s)
    expect (tab.bounding_box(css(".week")).height > week.height + 20.0) == is_looking
    expect (tab.bounding_box(css(last_line)).y - line.y).abs() <= 1.0
  }
}

// Heated 118 has nine visits on the hint's day. Boiling 232's 19th hint has long words, and its
// 28th has 20 lines about Friday. Warm 1's is about Monday. Crossing off makes Boiling 20's week
// very tall.
test "a pressed line is in view with its chart, its visits and the hint's buttons" {
  set_time_limit(120s)
  (code, number, crosses_off) = each(
    ("heated-118", 18, false),
    ("boiling-232", 19, false),
    ("boiling-232", 28, false),
    ("warm-1", 13, false),
    ("heated-118", 18, true),
    ("boiling-20", 16, true),
  )

  // A touch screen has taller buttons.
  (width, height, has_touch) = each((390, 844, true), (1366, 800, false))
  tab = told_hint(code, number, has_touch: has_touch, crosses_off: crosses_off)
  tab.resize(width, height)
  tab.click("Why?")
  for (line, scroll) in [(last_line, 5000.0), ("#working li:first-child button", -5000.0)] {
    tab.focus(css(line))
    tab.scroll_by(css("html"), 0.0, scroll)
    wait(1s)
    tab.press("enter")
    expect shows_it_all(tab, width, height) and not tab.overflows_horizontally(css("html"))
    expect not tab.overflows_horizontally(css(".just-looking"))
  }
}

test "opening the working brings it into view, and a long one scrolls in its own box" {
  set_time_limit(120s)
  tab = told_hint("heated-1", 22)
  tab.resize(390, 844)
  tab.click("Why?")
  wait(1s)
  (box, last) = (tab.bounding_box(css("#working")), tab.bounding_box(css(last_line)))
  expect box.y + box.height < 845.0 and last.y > box.y + box.height
}

fn press_hint_at(tab: BrowserTab, y: F64) {
  tab.scroll_by(css("html"), 0.0, tab.bounding_box(css("#hint-button")).y - y)
  wait(1s)
  tab.click(css("#hint-button"))
  wait(1s)
}

test "a hint's words and button are in view on a phone, with its day if there's room" {
  set_time_limit(120s)
  (width, height) = each((740, 360), (667, 320), (390, 844))
  tab = open_case("mild-1", window: (width, height), has_touch: true)
  for (words, button) in [
    ("What does Monday morning tell you about Ada?", "Tell me"),
    ("so Ada’s lowest is exactly 22°.", "Put it in my notes"),
  ] {
    press_hint_at(tab, F64(height) / 2.0 - 22.0)
    expect tab.has_text(css("#hint"), words)
    var parts = [css("#hint"), Text(button)].map(part => tab.bounding_box(part))
    if height == 844 {
      parts.append(tab.bounding_boxes(css("#day-0 :is(.chart, .stretch)")))
    }

    expect parts.all(box => holds(window_of(width, height), box))
  }
}

// Boiling 232's 19th hint has long words, and its 28th is about Friday. After a wrong mark, the
// hint is about no day.
test "whatever the window and the scroll, a hint's words and button come into view" {
  set_time_limit(120s)
  (code, number, errs) =
    each(("boiling-232", 19, false), ("boiling-232", 28, false), ("mild-1", 1, true))
  tab = told_hint(code, number, has_touch: true)
  if errs { tab.click("Ada’s lowest is exactly 20°") }
  for (width, height) in [(360, 320), (667, 320), (831, 560), (844, 390), (1100, 320), (390, 844)] {
    tab.resize(width, height)
    window = window_of(width, height)
    for y in [0.0, F64(height) - 44.0] {
      tab.reload()
      for _ in ["Hint", "Tell me"] {
        press_hint_at(tab, y)
        (words, button) = (tab.bounding_box(css("#hint")), tab.bounding_box(css("#hint-button")))
        panel = tab.bounding_box(css("aside"))
        expect [words, button].all(box => holds(window, box) and holds(panel, box))
        if errs { continue }

        // The day has slid into the window, and all of it shows if there's room along with the
        // words.
        day = tab.bounding_box(css(".day:has(.hinted)"))
        expect holds(window, BoundingBox { ..day, y: 0.0, height: 1.0 })
        room = if width < 832 { words.y + words.height - day.y } else { day.height }
        expect holds(window, day) or room > window.height - 5.0
      }
    }
  }
}
