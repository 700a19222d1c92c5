// How long a hint and its working stay open, and looking at an order.
import test_tabs { BrowserTab, css, open_tab }
import ./playing { pick, told_hint, working_shown }

with test_tabs

// The lines of Mild 1's last hint, which is about Friday afternoon.
const fitting = "Eva leaves 25°, Finn leaves 22°."
const missing = "Finn leaves 22°, Eva leaves 25°. That misses 22°."

fn looking_at(line: Str) -> BrowserTab {
  tab = told_hint("mild-1", 14)
  tab.click("Why?")
  tab.click(line)
  tab
}

fn friday_afternoon(tab: BrowserTab) -> List<Text> { tab.texts(css("#stretch-9 .name")) }
fn marked(tab: BrowserTab) -> List<Text> { tab.texts(css(`#working [aria-pressed="true"]`)) }

fn shows_own_visits(tab: BrowserTab) -> Bool {
  friday_afternoon(tab) == ["1st", "2nd"]
    and tab.count(css(".looking, .just-looking, .objection, .miss")) == 0
    and marked(tab).is_empty()
    and tab.is_enabled("Friday afternoon, 1st visit")
    and tab.is_enabled("Eva, seen on Friday afternoon")
}

test "looking at the last order that's needed neither solves the case nor saves anything" {
  tab = told_hint("mild-1", 14)
  saved = tab.stored(:local, "casebook")
  for button in ["Why?", fitting] { tab.click(button) }
  expect marked(tab) == [fitting] and friday_afternoon(tab) == ["Eva", "Finn"]
  expect tab.texts(css("#stretch-9 .just-looking")) == ["Just looking"]
  expect tab.count(css(".stretch.looking")) == 1 and tab.count(css(".chart .looking")) == 1
  expect not tab.is_visible("Case closed") and tab.count(css("#stretch-9.fits")) == 0
  expect tab.texts(css("#progress")) == ["9 of 10 readings explained"]
  expect tab.stored(:local, "casebook") == saved and tab.is_disabled("Undo")
  expect shows_own_visits(open_tab("/?case=mild-1"))
}

// Friday afternoon's lane runs from 210 to 384, and a degree is 10 high, with 25° at y = 44.
test "the chart draws the order that's pressed, and a miss says that it's that way" {
  tab = looking_at(fitting)
  expect tab.attribute(css("#day-4 .chart .looking"), "d") == "M210 148V4H384V148"
  expect tab.count(css(`#day-4 .dial[d="M210 44H268M268 44H326M326 74H384"]`)) == 1
  expect tab.count(css(".objection, .miss")) == 0
  tab.click(missing)
  expect marked(tab) == [missing] and friday_afternoon(tab) == ["Finn", "Eva"]
  expect tab.count(css(`#day-4 .dial[d="M210 44H268M268 74H326M326 44H384"]`)) == 1
  expect tab.attribute(css("#day-4 .miss"), "d") == "M364 44h20V74"
  expect tab.texts(css("#day-4 .objection"))
    == ["That way, this afternoon ends at 25°, but the reading is 22°."]
}

test "the hint is written as it was said, whatever is being looked at" {
  tab = looking_at(missing)
  tab.click("Put it in my notes")
  expect friday_afternoon(tab) == ["Eva", "Finn"] and tab.is_visible("Case closed")
  expect not tab.is_visible("Just looking") and tab.is_focused(css("#finale"))
}

test "pressing the line again, closing the working or losing the hint puts the visits back" {
  tab = looking_at(missing)
  expect not shows_own_visits(tab)
  for button in each<List<Text>>([missing], ["Why?"], ["Why?", "Why?"], ["Start over"]) {
    tab.click(button)
  }

  expect shows_own_visits(tab)
}

test "only that stretch can't be pressed, and a move elsewhere ends the look" {
  tab = looking_at(fitting)
  expect tab.count(css("#stretch-9 button:disabled")) == 4
  expect tab.count(css(".stretch button:disabled")) == 4
    and tab.count(css("#stretch-9 button")) == 4
  tab.click("Finn, seen on Monday afternoon")
  expect shows_own_visits(tab) and working_shown(tab).is_empty()
}

test "a look covers visits that are filled in, and leaves their reading explained" {
  tab = told_hint("mild-1", 6)
  progress = tab.texts(css("#progress"))
  for button in ["Why?", "Ada leaves 22–24°, Finn leaves 19–24°. That misses 25°."] {
    tab.click(button)
  }

  expect tab.texts(css("#stretch-5 .name")) == ["Ada", "Finn"]
  expect tab.texts(css("#progress")) == progress
  expect tab.count(css("#working .dead-end")) == 1
    and tab.count(css("#working .dead-end button")) == 0
  tab.click("Why?")
  expect tab.texts(css("#stretch-5 .name")) == ["Ada", "Eva"]
}

test "Undo takes back the last move, and not the look" {
  tab = told_hint("warm-1", 12)
  before = tab.stored(:local, "casebook")
  for button in [
    "Put it in my notes",
    "Hint",
    "Tell me",
    "Why?",
    "Ben leaves 25°. That misses 27°.",
  ] {
    tab.click(button)
  }

  expect tab.texts(css("#stretch-0 .name")) == ["Ben"]
    and tab.is_disabled("Monday morning, 1st visit")
  tab.click("Undo")
  expect tab.stored(:local, "casebook") == before and working_shown(tab).is_empty()
  expect tab.texts(css("#stretch-0 .name")) == ["1st"]
    and tab.is_enabled("Monday morning, 1st visit")
}

test "a hint that comes back doesn't bring the working or the look with it" {
  tab = looking_at(missing)
  if each(true, false) {
    other = open_tab("/?case=mild-1")
    other.click("Finn, seen on Monday afternoon")
    expect shows_own_visits(tab) and tab.count(css("#hint")) == 0
    other.click("Undo")
  } else {
    tab.click("Boiling")
    expect not tab.is_visible("Just looking")
    tab.back()
    tab.click("Tell me")
  }

  expect tab.is_visible("Why?") and working_shown(tab).is_empty() and shows_own_visits(tab)
}

test "the working can be opened, looked through and closed by keyboard" {
  tab = told_hint("mild-1", 14)
  tab.focus("Put it in my notes")
  for key in ["tab", "enter", "tab", "space"] { tab.press(key) }
  expect marked(tab) == [fitting] and tab.is_focused(fitting)
  for key in ["tab", "enter"] { tab.press(key) }
  expect marked(tab) == [missing] and tab.is_focused(missing)
  for key in ["shift+tab", "shift+tab", "space"] { tab.press(key) }
  expect shows_own_visits(tab) and working_shown(tab).is_empty() and tab.is_focused("Why?")
}

test "when the working goes with the focus in it, the Hint button gets it" {
  set_time_limit(120s)
  tab = told_hint("mild-1", 13)
  for button in ["Put it in my notes", "Hint", "Tell me", "Why?", missing] { tab.click(button) }
  control = each(missing, "Why?")
  tab.focus(control)
  if each(true, false) {
    tab.press("ctrl+z")
  } else {
    // A real browser sends this as the player goes to the other tab.
    tab.fire_event(control, "focusout")
    open_tab("/?case=mild-1").click("Start over")
  }

  expect working_shown(tab).is_empty() and tab.is_focused("Hint")
}

test "if another tab solves the case, the ending gets the focus" {
  tab = looking_at(missing)
  other = open_tab("/?case=mild-1")
  for button in ["Hint", "Tell me", "Put it in my notes"] { other.click(button) }
  expect tab.is_disabled("Hint") and tab.is_focused(css("#finale"))
}

test "the working doesn't take the focus from elsewhere as it goes" {
  tab = looking_at(missing)
  tab.press_in("Finn, seen on Monday afternoon", "enter")
  expect working_shown(tab).is_empty() and tab.is_focused("Finn, seen on Monday afternoon")
}

test "going back to another case leaves the focus on its Hint button" {
  tab = told_hint("mild-1", 14)
  for button in ["Next case", "Hint", "Tell me", "Why?"] { tab.click(button) }
  tab.click(css("#working li:first-child button"))
  tab.back()
  expect tab.is_focused("Hint") and shows_own_visits(tab)
}

test "presses that change no notes leave the hint and its working open" {
  set_time_limit(120s)
  tab = open_tab("/?case=mild-1")
  for button in ["Hint", "Tell me", "Why?", "At least"] { tab.click(button) }
  pick(tab, "Monday afternoon, 1st visit", "Not sure")
  for button in ["How to play", "To the case"] { tab.click(button) }
  expect tab.has_text(css("#hint"), "Only Ada passed, so Ada’s lowest is exactly 22°.")
  expect working_shown(tab)[1..] == ["Ada leaves 22°. So Ada’s lowest is 22°."]
  expect tab.is_disabled("Undo") and tab.attribute("At least", "aria-pressed") == "true"
  tab.click("Next case")
  expect tab.attribute("Exactly", "aria-pressed") == "true"
}
