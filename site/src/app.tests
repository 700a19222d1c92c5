// These play Mild case 1, whose ranges are 22–24, 25–26 and 19–22.
import test_tabs { css, open_tab }

with test_tabs

test "the week's readings are drawn at their heights" {
  tab = open_tab("/")
  expect tab.texts(css(".day h3")) == ["Monday", "Tuesday", "Wednesday", "Thursday", "Friday"]
  expect tab.texts(css(".day .reading")).join(" ")
    == "17° 22° 22° 27° 26° 24° 17° 25° 25° 18° 19° 25° 27° 25° 22°"
  expect tab.attribute(css("#day-0 .reading", text: "17°"), "transform") == "translate(36 124)"
  expect tab.attribute(css("#day-1 .reading", text: "24°"), "transform") == "translate(384 54)"
}

test "README.md's first deduction goes as it says" {
  tab = open_tab("/?case=mild-1")
  expect tab.texts(css("#day-0 .reading"))[..2] == ["17°", "22°"]
  expect tab.texts(css("#stretch-0 .given .name")) == ["Ada"]
  expect tab.texts(css(".range"))[0] == "range unknown"
  tab.click("Ada’s lowest is exactly 22°")
  expect tab.texts(css(".range"))[0] == "lowest 22°" and tab.count(css("#stretch-0.fits")) == 1
  expect tab.texts(css("#progress")) == ["1 of 10 readings explained"]
}

test "the help's example follows the rule" {
  tab = open_tab("/")
  tab.click("How to play")
  for (found, outcome) in [
    ("16", "turns it to 20°."), ("23", "leaves it alone."), ("27", "turns it to 23°."),
  ] {
    tab.type("The dial before Gus passes", found)
    expect tab.has_text(css("output"), "He finds {found}°, and {outcome}")
  }

  tab.click("To the case")
  expect tab.count(css("output")) == 0
}

test "the help says that a lone visitor may have gone unseen" {
  tab = open_tab("/")
  tab.click("How to play")
  expect tab.has_text(css("dialog"), "Someone who passed alone may have gone unseen")
}

test "the key has a picture and a sentence for the dotted line and the grey band" {
  tab = open_tab("/")
  expect tab.texts(css(".legend p:has(svg .mystery)"))
    == ["A dotted line leads to a reading that your notes don’t explain yet."]
  expect tab.texts(css(".legend p:has(svg .doubt)"))
    == ["A grey band is where the dial could be, by your notes."]
}

test "the key has an entry for the unseen button" {
  expect open_tab("/").texts(css(".legend p:has(svg .unseen)"))
    == ["unseen How many visitors nobody saw. Press it to cross off who didn’t pass."]
}

test "the largest case fits a phone" {
  set_time_limit(120s)
  tab = open_tab("/?case=boiling-1")
  tab.resize(360, 740)
  expect not tab.overflows_horizontally(css("html"))
  expect not tab.overflows_horizontally(css("aside"))
}

test "random play never breaks the page" {
  set_time_limit(120s)
  open_tab("/?case={each("mild-2", "boiling-3")}").run_random_steps(60)
}
