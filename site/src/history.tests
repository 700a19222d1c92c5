// Undo, Redo and Start over in one tab. tabs.tests has them in several.
import test_tabs { BrowserTab, css, open_tab, role }
import ./playing { pick, press_names, solve_by_hints }

with test_tabs

test "moves can be undone and redone, and so can starting over" {
  tab = open_tab("/")
  tab.click("Ada’s lowest is exactly 20°")
  tab.click("Finn, seen on Monday afternoon")
  tab.click("Start over")
  expect tab.count(css(".chosen")) == 0 and tab.is_disabled("Start over")
  tab.click("Undo")
  expect tab.texts(css("#stretch-1 .name")) == ["Finn", "2nd"]
  tab.press("ctrl+z")
  expect tab.texts(css("#stretch-1 .name")) == ["1st", "2nd"]
    and tab.texts(css(".chosen")) == ["20"]
  tab.click("Redo")
  tab.reload()
  expect tab.texts(css("#stretch-1 .name")) == ["Finn", "2nd"]
}

// Ada's range, and Monday morning's crossings and visit.
fn heated_notes(tab: BrowserTab) -> List<Text> {
  [tab.texts(css(".range"))[0]] + tab.texts(css("#stretch-0 :is(.crossed-off, .name)"))
}

test "starting over can be undone after a reload, and after a move in another case" {
  set_time_limit(120s)
  tab = open_tab("/?case=heated-1")
  tab.click("Ada’s lowest is exactly 20°")
  press_names(tab, 0, ["Gus"])
  pick(tab, "Monday morning, 1st visit", "Eva")
  tab.click("Start over")
  tab.reload()
  for target in [Text("Next case"), css("#degree-0-high-25"), "Previous case"] { tab.click(target) }
  expect heated_notes(tab) == ["range unknown", "1st"] and tab.is_enabled("Undo")
  tab.click("Undo")
  expect heated_notes(tab) == ["lowest 20°", "Eva", "not Gus"] and tab.is_disabled("Undo")
  expect open_tab("/?case=heated-2").texts(css(".chosen")) == ["25"]
  tab.click("Redo")
  expect heated_notes(tab) == ["range unknown", "1st"]

  // Redo has started over again, so that lasts too.
  tab.reload()
  tab.press("ctrl+z")
  expect heated_notes(tab) == ["lowest 20°", "Eva", "not Gus"]
}

test "a hint, or a press that changes nothing, isn't the move that ends Undo of starting over" {
  tab = open_tab("/?case=mild-1")
  for target in [
    Text("Finn, seen on Monday afternoon"),
    "Start over",
    "Monday afternoon, 1st visit",
    role(:option, "Not sure"),
    "Hint",
  ] {
    tab.click(target)
  }

  tab.reload()
  tab.click("Undo")
  expect tab.texts(css("#stretch-1 .name")) == ["Finn", "2nd"]
}

test "starting over takes the ending away, and Undo brings it back after a reload" {
  set_time_limit(120s)
  tab = open_tab("/?case=mild-1")
  solve_by_hints(tab)
  tab.click("Start over")
  expect tab.count(css("#finale")) == 0 and tab.is_enabled("Hint")
  expect tab.texts(css("#progress")) == ["0 of 10 readings explained"]
  tab.reload()
  tab.click("Undo")
  expect tab.texts(css("#finale h2")) == ["Everyone did. But mostly Eva."]
  expect tab.texts(css("#progress")) == ["10 of 10 readings explained"]
  expect tab.is_disabled("Hint") and tab.is_disabled("Undo") and tab.is_enabled("Redo")
}

test "what lasts is the latest Start over, or the one that Undo has come back to" {
  set_time_limit(120s)
  (last_press, brought_back): (Str, List<Text>) = each(
    ("Start over", ["range unknown", "lowest 25°", "range unknown"]),
    ("Undo", ["lowest 20°", "range unknown", "range unknown"]),
  )
  tab = open_tab("/?case=mild-1")
  for button in [
    "Ada’s lowest is exactly 20°",
    "Start over",
    "Eva’s lowest is exactly 25°",
    last_press,
  ] {
    tab.click(button)
  }

  tab.reload()
  tab.click("Undo")
  expect tab.texts(css(".range")) == brought_back and tab.is_disabled("Undo")
}
