import test_tabs { css, open_tab }

with test_tabs

test "a hint points, then tells, and then writes" {
  tab = open_tab("/")
  tab.click("Hint")
  expect tab.texts(css("#hint")) == ["What does Monday morning tell you about Ada?"]
  expect tab.attribute(css(".hinted"), "id") == "stretch-0"
  tab.click("Tell me")
  expect tab.has_text(
    css("#hint"),
    "began at 17° and ended at 22°. Only Ada passed, so Ada’s lowest is exactly 22°.",
  )
  tab.click("Put it in my notes")
  expect tab.texts(css(".chosen")) == ["22"] and tab.count(css("#hint")) == 0
  expect tab.texts(css("#progress")) == ["1 of 10 readings explained"]
  tab.click("Undo")
  expect tab.count(css("#hint")) == 0 and tab.count(css(".chosen")) == 0
}

test "a hint finds mistakes first" {
  tab = open_tab("/")
  tab.click("Eva’s highest is exactly 18°")
  tab.click("Finn, seen on Monday afternoon")
  for words in [
    "It isn’t true that Eva’s highest is exactly 18°.",
    "Finn didn’t come 1st on Monday afternoon.",
  ] {
    tab.click("Hint")
    tab.click("Tell me")
    expect tab.is_visible(words)
    tab.click("Put it in my notes")
  }

  expect tab.is_disabled("Start over")
}

test "a hint doesn't follow the player to another case" {
  tab = open_tab("/?case=boiling-1")
  tab.click("Hint")
  tab.click("Mild")
  expect tab.count(css("#hint")) == 0
}
