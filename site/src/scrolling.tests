// A pressed degree stays where it is, which only Chromium can tell.
import test_tabs { BoundingBox, BrowserTab, css, wait }
import ./playing { open_case, solve_by_hints }

with test_tabs

// Presses whatever is in the middle of this box on the screen, without scrolling to it.
fn press_spot(tab: BrowserTab, spot: BoundingBox, has_touch: Bool) {
  x = spot.x + spot.width / 2.0
  y = spot.y + spot.height / 2.0 - tab.bounding_box(css("body")).y
  if has_touch {
    tab.finger_down(css("body"), x, y)
    tab.finger_up()
  } else {
    tab.point_at(css("body"), x, y)
    tab.pointer_down()
    tab.pointer_up()
  }

  wait(1s)
}

fn expect_at(tab: BrowserTab, degree: Str, spot: BoundingBox) {
  box = tab.bounding_box(degree)
  expect (box.x - spot.x).abs() <= 2.0 and (box.y - spot.y).abs() <= 2.0
}

fn scroll_to_height(tab: BrowserTab, degree: Str, y: F64) {
  tab.scroll_by(css("html"), 0.0, tab.bounding_box(degree).y - y)
  wait(1s)
}

test "a degree stays under the finger as an objection comes and goes" {
  set_time_limit(120s)
  tab = open_case("mild-1", window: (390, 844), has_touch: true)
  degree = "Ada’s highest is exactly 20°"
  scroll_to_height(tab, degree, each(844.0 - tab.bounding_box(degree).height, 422.0))
  spot = tab.bounding_box(degree)
  for (words, objections) in [("highest 20°", 1), ("range unknown", 0)] {
    press_spot(tab, spot, true)
    expect tab.texts(css(".range"))[0] == words
      and tab.count(css("#day-0 .objection")) == objections
    expect_at(tab, degree, spot)
  }
}

test "a degree stays where it is as its press ends a hint" {
  set_time_limit(120s)
  (width, height, has_touch) = each((1366, 800, false), (390, 844, true))
  tab = open_case("warm-1", window: (width, height), has_touch: has_touch)
  for button in ["Hint", "Tell me", "Why?"][..each(1..=3)] { tab.click(button) }
  degree = "Ada’s lowest is exactly 20°"
  tab.hover(degree)
  spot = tab.bounding_box(degree)
  for words in ["lowest 20°", "range unknown"] {
    press_spot(tab, spot, has_touch)
    expect tab.texts(css(".range"))
      == [Text(words), "range unknown", "range unknown", "range unknown"]
    expect tab.count(css("#hint")) == 0
    expect_at(tab, degree, spot)
  }
}

test "a mark that leaves a case solved doesn't go to the ending" {
  set_time_limit(120s)
  tab = open_case("mild-1", window: (390, 844))
  solve_by_hints(tab)
  expect tab.is_focused(css("#finale"))
  tab.click("At least")
  degree = "Finn’s lowest is at least 17°"
  tab.hover(degree)
  spot = tab.bounding_box(degree)
  press_spot(tab, spot, false)
  expect tab.attribute(degree, "aria-pressed") == "true" and tab.count(css("#finale")) == 1
  expect_at(tab, degree, spot)
}

fn room_above_suspects(tab: BrowserTab) -> F64 {
  hint_box = tab.bounding_box(css(".hint-box"))
  tab.bounding_box(css(".suspects")).y - hint_box.y - hint_box.height
}

test "the room that a hint leaves on a laptop goes with a visit, another case or a hint" {
  set_time_limit(120s)
  tab = open_case("warm-1", window: (1366, 800))
  usual = room_above_suspects(tab)
  for button in ["Hint", "Tell me", "Ada’s lowest is exactly 20°"] { tab.click(button) }
  expect room_above_suspects(tab) > usual + 50.0
  tab.click(each("Ada, seen on Tuesday morning", "Next case", "Hint"))
  expect (room_above_suspects(tab) - usual).abs() < 1.0
}
