// The days that slide, and the key. These need a layout, so they run in Chromium.
import test_tabs { BrowserTab, becomes_true, css }
import ../playing { open_case, pick }

with test_tabs

const buttons: List<Text> = ["Mon", "Tue", "Wed", "Thu", "Fri"]

fn marked(tab: BrowserTab) -> List<Text> { tab.texts(css(`.day-buttons [aria-pressed="true"]`)) }

// Whether the week comes to show all of this day, with just its button marked.
fn comes_to(tab: BrowserTab, day: Size) -> Bool {
  becomes_true(10s, () => {
    (week, card) = (tab.bounding_box(css(".week")), tab.bounding_box(css("#day-{day}")))
    week.x <= card.x
      and card.x + card.width <= week.x + week.width
      and marked(tab) == [buttons[day]]
  })
}

test "a button brings its day into view, and the mark follows a swipe" {
  set_time_limit(120s)
  tab = open_case("heated-3", window: (390, 800), has_touch: true)
  expect tab.texts(css(".day-buttons button")) == buttons and comes_to(tab, 0)
  row = tab.bounding_box(css(".day-buttons"))
  expect row.y + row.height <= tab.bounding_box(css(".week")).y
  tab.tap("Thu")
  expect comes_to(tab, 3) and tab.is_disabled("Undo")
  tab.finger_down(css(".week"), 330.0, 20.0)
  tab.finger_move(css(".week"), 60.0, 20.0)
  tab.finger_up()
  expect comes_to(tab, 4)
}

// At 831 pixels, nearly two days show at once.
test "each day can be reached from either side by keyboard, wherever the days slide" {
  set_time_limit(120s)
  tab = open_case("heated-3", window: (each(360, 600, 831), 800))
  tab.focus("Mon")
  for day in 1..5 {
    for key in ["tab", "enter"] { tab.press(key) }
    expect comes_to(tab, day) and tab.is_focused(buttons[day])
  }

  for day in reverse 0..4 {
    for key in ["shift+tab", "space"] { tab.press(key) }
    expect comes_to(tab, day) and tab.is_focused(buttons[day])
  }
}

test "a hint marks its day, and the buttons leave the hint, the notes and Undo alone" {
  set_time_limit(120s)
  tab = open_case("heated-3", window: (each(390, 831), 800))
  tab.click("Cleo, seen on Tuesday afternoon")
  pick(tab, "Tuesday morning, 1st visit", "Ben")
  tab.click("Mon")
  expect comes_to(tab, 0)
  tab.click("Hint")
  expect comes_to(tab, 1)
  tab.click("Tell me")
  saved = tab.stored(:local, "casebook")
  tab.click("Fri")
  expect comes_to(tab, 4) and tab.stored(:local, "casebook") == saved
  expect tab.texts(css("#hint")) == ["Ben didn’t come 1st on Tuesday morning."]
  tab.click("Undo")
  expect tab.texts(css("#day-1 .name")) == ["1st", "Finn", "Cleo", "2nd"]
}

test "Tell me slides the days back to the hint's" {
  set_time_limit(120s)
  tab = open_case("mild-1", window: (390, 844))
  for button in ["Hint", "Fri"] { tab.click(button) }
  expect comes_to(tab, 4)
  tab.click("Tell me")
  expect comes_to(tab, 0)
  expect tab.texts(css("#hint"))[0].ends_with("so Ada’s lowest is exactly 22°.")
}

test "the sliding row ends with Friday, and a new case starts on Monday" {
  set_time_limit(120s)
  tab = open_case("heated-3", window: (each(390, 831), 800))
  tab.scroll_by(css(".week"), 5000.0, 0.0)
  expect comes_to(tab, 4)
  tab.click("Next case")
  expect comes_to(tab, 0)
}

test "the key is below the suspects where the days slide, and follows Friday elsewhere" {
  set_time_limit(120s)
  tab = open_case("heated-3", window: (390, 800))
  for (width, above) in [(390, ".suspects"), (831, ".suspects"), (832, "#day-4")] {
    tab.resize(width, 800)
    (before, key) = (tab.bounding_box(css(above)), tab.bounding_box(css(".legend")))
    expect key.x == before.x and 0.0 < key.y - (before.y + before.height) < 20.0
  }

  tab.resize(1366, 800)
  (friday, key) = (tab.bounding_box(css("#day-4")), tab.bounding_box(css(".legend")))
  expect key.y == friday.y and 0.0 < key.x - (friday.x + friday.width) < 20.0
}

test "on a phone, the days are no taller than the fullest one needs" {
  set_time_limit(120s)
  tab = open_case("heated-3", window: (390, 800))
  card = tab.bounding_box(css("#day-0"))
  lowest = tab.bounding_boxes(css(".stretch")).map(box => box.y + box.height).max()
    else panic("no stretch")
  expect card.y + card.height - lowest < 16.0
}

test "a wide window has no day buttons, and they're right again once it narrows" {
  set_time_limit(120s)
  tab = open_case("heated-3", window: (390, 800))
  tab.click("Thu")
  expect comes_to(tab, 3)
  for width in [832, 1366] {
    tab.resize(width, 800)
    expect not buttons.any(button => tab.is_visible(button))
  }

  tab.resize(390, 800)
  expect tab.is_visible("Thu") and (comes_to(tab, 0) or comes_to(tab, 3))
}
