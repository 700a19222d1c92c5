import test_tabs { css, open_tab, role }
import ../playing { pick }

with test_tabs

test "each stretch shows who is given, who was seen and how many weren't" {
  tab = open_tab("/")
  expect tab.texts(css(".given .name")) == ["Ada", "Eva", "Finn"]
  expect tab.count(css(".given button")) == 0
  expect tab.texts(css("#day-2 .sightings > *")) == ["Eva", "Finn", "Ada", "1 unseen"]
}

test "a name goes to the next empty visit, and comes out if it's pressed again" {
  tab = open_tab("/")
  tab.click("Finn, seen on Monday afternoon")
  tab.click("Eva, seen on Monday afternoon")
  expect tab.texts(css("#stretch-1 .name")) == ["Finn", "Eva"]
  tab.click("Finn, seen on Monday afternoon")
  expect tab.texts(css("#stretch-1 .name")) == ["1st", "Eva"]
}

test "a visit offers other people only if someone went unseen" {
  tab = open_tab("/")
  tab.click("Monday afternoon, 1st visit")
  expect tab.texts(role(:option)) == ["Eva", "Finn", "Not sure"]
  tab.press("escape")
  tab.click("Wednesday afternoon, 2nd visit")
  expect tab.texts(role(:option)) == ["Ada", "Eva", "Finn", "Not sure"]
  tab.click(role(:option, "Eva"))
  expect tab.texts(css("#stretch-5 .name")) == ["1st", "Eva"]
}

test "leaving out someone who was seen is pointed out, and their name puts them back" {
  tab = open_tab("/")
  pick(tab, "Wednesday afternoon, 1st visit", "Finn")
  pick(tab, "Wednesday afternoon, 2nd visit", "Eva")
  expect tab.texts(css(".objection")) == ["Ada was seen this afternoon, but isn’t in your order."]
  tab.click("Ada, seen on Wednesday afternoon")
  expect tab.texts(css("#stretch-5 .name")) == ["Finn", "Ada"]
  expect tab.count(css(".objection")) == 0
}

test "a stretch says whether the notes explain its reading" {
  tab = open_tab("/")
  tab.click("Ada’s lowest is exactly 20°")
  expect tab.texts(css(".objection"))
    == ["By your notes this morning ends at 20°, but the reading is 22°."]
  expect tab.count(css("#stretch-0.clashes")) == 1 and tab.count(css(".fits")) == 0
  expect tab.texts(css("#progress")) == ["0 of 10 readings explained"]
  tab.click("Ada’s lowest is exactly 22°")
  expect tab.count(css("#stretch-0.fits")) == 1 and tab.count(css(".clashes")) == 0
}

test "Not sure empties just its own visit, and lets that name up" {
  tab = open_tab("/")
  tab.click("Finn, seen on Monday afternoon")
  tab.click("Eva, seen on Monday afternoon")
  pick(tab, "Monday afternoon, 2nd visit", "Not sure")
  expect tab.texts(css("#stretch-1 .name")) == ["Finn", "2nd"]
  expect tab.texts(css(`.sightings [aria-pressed="true"]`)) == ["Finn"]
}
