// Crossing off who didn't pass. published.tests has the answers to these cases.
import test_tabs { BrowserTab, css, open_tab, role, wait }
import ./playing {
  crossed_off, fill_in_mild_1, name_in_list, pick, press_names, told_hint, visits, working_shown,
}

with test_tabs

// The names in a stretch's list that match the selector.
fn list_of(tab: BrowserTab, stretch: Size, selector: Str = "") -> List<Text> {
  tab.click(css("#stretch-{stretch} .unseen"))
  names = tab.texts(css("[role=menuitemcheckbox]{selector}"))
  tab.press("escape")
  names
}

fn menu_of(tab: BrowserTab, visit: Str) -> List<Text> {
  tab.click(visit)
  options = tab.texts(role(:option))
  tab.press("escape")
  options
}

test "those crossed off are named in the suspects' order, and leave just that stretch's menus" {
  tab = open_tab("/?case=heated-1")
  expect crossed_off(tab).is_empty()
  tab.click("1 unseen on Monday morning")
  expect tab.is_visible(role(:menu, "Who didn’t pass?"))
  expect tab.texts(css(".list-title")) == ["Who didn’t pass?"]
  expect tab.texts(role(:menuitemcheckbox)) == ["Ada", "Ben", "Eva", "Finn", "Gus"]
  for (name, words) in [
    ("Gus", "not Gus"),
    ("Ada", "not Ada or Gus"),
    ("Ben", "not Ada, Ben or Gus"),
  ] {
    tab.click(name_in_list(name))
    expect crossed_off(tab) == [words] and tab.count(css("#stretch-0 .crossed-off")) == 1
  }

  expect tab.texts(css("[aria-checked=true] .crossed")) == ["Ada", "Ben", "Gus"]
  expect tab.count(css(".crossed")) == 3 and tab.count(css(".stretch [aria-checked=true]")) == 3
  tab.press("escape")
  expect menu_of(tab, "Monday morning, 1st visit") == ["Eva", "Finn", "Not sure"]
  for place in ["1st", "2nd"] {
    expect menu_of(tab, "Monday afternoon, {place} visit")
      == ["Ada", "Ben", "Eva", "Finn", "Gus", "Not sure"]
  }

  press_names(tab, 0, ["Ada"])
  expect crossed_off(tab) == ["not Ben or Gus"]
}

test "as many stay uncrossed as went unseen, and nobody is filled in" {
  tab = open_tab("/?case=heated-1")
  expect list_of(tab, 5) == ["Ada", "Eva", "Finn", "Gus"]
  press_names(tab, 5, ["Finn", "Eva"])
  expect crossed_off(tab) == ["not Eva or Finn"] and list_of(tab, 5, ":disabled") == ["Ada", "Gus"]
  expect visits(tab, 5) == ["1st", "2nd", "3rd"]
  for place in ["1st", "2nd", "3rd"] {
    expect menu_of(tab, "Tuesday afternoon, {place} visit") == ["Ada", "Ben", "Gus", "Not sure"]
  }

  press_names(tab, 5, ["Finn"])
  expect list_of(tab, 5, ":disabled").is_empty()
}

test "crossing someone off empties their visit in the same move" {
  tab = open_tab("/?case=mild-1")
  pick(tab, "Wednesday afternoon, 1st visit", "Ada")
  pick(tab, "Wednesday afternoon, 2nd visit", "Finn")
  press_names(tab, 5, ["Finn"])
  expect crossed_off(tab) == ["not Finn"] and visits(tab, 5) == ["Ada", "2nd"]
  tab.click("Undo")
  expect crossed_off(tab).is_empty() and visits(tab, 5) == ["Ada", "Finn"]
  tab.click("Redo")
  expect crossed_off(tab) == ["not Finn"]
  press_names(tab, 5, ["Finn"])
  expect crossed_off(tab).is_empty() and visits(tab, 5) == ["Ada", "2nd"]
}

test "Undo and Redo take one press at a time" {
  tab = open_tab("/?case=heated-1")
  press_names(tab, 0, ["Gus", "Ada", "Gus"])
  for (button, words) in [
    ("Undo", "not Ada or Gus"), ("Undo", "not Gus"), ("Redo", "not Ada or Gus"),
  ] {
    tab.click(button)
    expect crossed_off(tab) == [words]
  }
}

fn thursdays_chart(tab: BrowserTab) -> List<Text?> {
  var drawn = List<Text?>()
  for part in 1..=tab.count(css("#day-3 .chart > *")) {
    for name in ["class", "d", "x", "y", "height", "transform"] {
      drawn.push(tab.attribute(css("#day-3 .chart > :nth-child({part})"), name))
    }
  }

  drawn
}

test "a crossing is saved, shared and cleared like other notes, but changes no chart" {
  tab = open_tab("/?case=warm-1")
  other = open_tab("/?case=warm-1")
  chart = thursdays_chart(tab)
  press_names(tab, 6, ["Ada"])
  expect thursdays_chart(tab) == chart
  expect tab.texts(css("#progress")) == ["0 of 10 readings explained"]
  expect crossed_off(other) == ["not Ada"]
  tab.reload()
  expect crossed_off(tab) == ["not Ada"]
  tab.click("Start over")
  expect crossed_off(tab).is_empty() and tab.is_disabled("Start over")
  tab.click("Undo")
  expect crossed_off(tab) == ["not Ada"]
  pick(tab, "Thursday morning, 1st visit", "Eva")
  expect thursdays_chart(tab) != chart
}

test "only a stretch with someone unseen has the button, and a case is solved whoever is left uncrossed" {
  tab = open_tab("/?case=mild-1")
  expect tab.count(css("#day-0 .unseen")) == 0 and tab.count(css("button.unseen")) == 3
  press_names(tab, 8, ["Finn"])
  fill_in_mild_1(tab)
  expect tab.is_visible("Case closed") and crossed_off(tab) == ["not Finn"]
}

// A tab that's frozen, or in the back/forward cache, doesn't hear of other tabs' saves.
test "a tab that missed a crossing can't put that person in a visit, or cross off the last one" {
  elsewhere = open_tab("/?case=mild-1", browser: "elsewhere")
  press_names(elsewhere, 5, ["Finn"])
  saved = elsewhere.stored(:local, "casebook")
  tab = open_tab("/?case=mild-1")
  tab.store(:local, "casebook", saved, is_heard: false)
  if each(true, false) {
    pick(tab, "Wednesday afternoon, 2nd visit", "Finn")
  } else {
    press_names(tab, 5, ["Eva"])
  }

  expect crossed_off(tab) == ["not Finn"] and visits(tab, 5) == ["1st", "2nd"]
  expect tab.stored(:local, "casebook") == saved
}

test "a hint finds someone who's crossed off but did pass, and brings back just them" {
  tab = open_tab("/?case=heated-1")
  press_names(tab, 0, ["Ada", "Eva"])
  tab.click("Hint")
  expect tab.texts(css("#hint")) == ["Check who you’ve crossed off on Monday morning."]
  expect tab.attribute(css(".hinted"), "id") == "stretch-0"
  tab.click("Tell me")
  expect tab.texts(css("#hint")) == ["Eva did pass on Monday morning."]
  expect tab.count(css(".why")) == 0
  tab.click("Put it in my notes")
  expect crossed_off(tab) == ["not Ada"] and visits(tab, 0) == ["1st"]
}

test "everyone but one can be crossed off by keyboard, and the focus is never lost" {
  set_time_limit(120s)
  tab = open_tab("/?case=boiling-1")
  tab.resize(360, 740)
  button = "1 unseen on Thursday lunchtime"
  tab.focus("Thursday lunchtime, 1st visit")
  tab.press("tab")
  expect tab.is_focused(button)
  tab.press("enter")
  expect tab.is_focused(name_in_list("Ada"))
  for turn, name in ["Ben", "Cleo", "Eva", "Finn", "Gus"] {
    tab.press("down")
    tab.press(if turn % 2 == 0 { "space" } else { "enter" })
    expect tab.is_focused(name_in_list(name))
  }

  tab.press("escape")
  expect tab.is_focused(button) and visits(tab, 10) == ["1st"]
  expect crossed_off(tab) == ["not Ben, Cleo, Eva, Finn or Gus"]

  // The list now opens past Ada, who can't be pressed.
  for key in ["enter", "space"] { tab.press(key) }
  expect tab.is_focused(name_in_list("Ben")) and crossed_off(tab) == ["not Cleo, Eva, Finn or Gus"]
}

test "the list keeps the focus in a case that's already solved" {
  set_time_limit(120s)
  tab = open_tab("/?case=mild-1")
  fill_in_mild_1(tab)
  tab.press_in("1 unseen on Friday morning", "enter")
  for key in ["down", "space"] { tab.press(key) }
  expect crossed_off(tab) == ["not Finn"] and tab.is_visible("Case closed")
  expect tab.is_focused(name_in_list("Finn"))
}

test "the keys go on working if the name that has the focus becomes one of the last" {
  set_time_limit(120s)
  tab = open_tab("/?case=mild-1")
  button = "1 unseen on Friday morning"
  tab.press_in(button, "enter")
  for key in ["down", "space", "space", "up"] { tab.press(key) }
  expect tab.is_focused(name_in_list("Eva"))
  if each(true, false) {
    tab.press("ctrl+z")
  } else {
    press_names(open_tab("/?case=mild-1"), 8, ["Finn"])
  }

  wait(1s)
  expect crossed_off(tab) == ["not Finn"] and tab.is_disabled(name_in_list("Eva"))
  tab.press("down")
  expect tab.is_focused(name_in_list("Finn"))
  tab.press("escape")
  expect tab.is_focused(button)
}

// Mild 1's sixth hint is about Wednesday afternoon.
test "the working still has every order, and a look never shows someone as both there and crossed off" {
  tab = told_hint("mild-1", 6)
  tab.click("Why?")
  working = working_shown(tab)
  press_names(tab, 5, ["Finn"])
  for button in ["Hint", "Tell me", "Why?"] { tab.click(button) }
  expect working_shown(tab) == working
  tab.click(css("#order-0-1"))
  expect visits(tab, 5) == ["Ada", "Eva"] and crossed_off(tab) == ["not Finn"]
  expect tab.texts(css(".looking .unseen:disabled")) == ["1 unseen"]
  expect tab.count(css(".unseen:disabled")) == 1
  tab.click(css("#order-0-2"))
  expect visits(tab, 5) == ["Ada", "Finn"] and crossed_off(tab).is_empty()
  tab.click("Why?")
  expect crossed_off(tab) == ["not Finn"] and tab.is_enabled("1 unseen on Wednesday afternoon")
}
