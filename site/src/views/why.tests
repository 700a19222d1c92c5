import test_tabs { css, open_tab }
import ../playing { told_hint, working_shown }

with test_tabs

fn working_of(code: Str, number: Int) -> List<Text> {
  tab = told_hint(code, number)
  tab.click("Why?")
  working_shown(tab)
}

test "Why? comes after Tell me, and opens and closes the working" {
  tab = open_tab("/?case=mild-1")
  tab.click("Hint")
  expect not tab.is_visible("Why?")
  tab.click("Tell me")
  expect tab.has_text(css("#hint"), "Only Ada passed, so Ada’s lowest is exactly 22°.")
  expect working_shown(tab).is_empty() and tab.attribute("Why?", "aria-expanded") == "false"
  tab.click("Why?")
  expect working_shown(tab)
    == ["Orders that can end at 22°: 1 of 1", "Ada leaves 22°. So Ada’s lowest is 22°."]
  expect tab.attribute("Why?", "aria-expanded") == "true"
  tab.click("Why?")
  expect working_shown(tab).is_empty() and tab.is_visible("Put it in my notes")
}

test "a hint about a mistake has no working" {
  tab = open_tab("/?case=mild-1")
  (mistake, words) = each(
    ("Ada’s lowest is exactly 20°", "It isn’t true that Ada’s lowest is exactly 20°."),
    ("Finn, seen on Monday afternoon", "Finn didn’t come 1st on Monday afternoon."),
  )
  for button in [mistake, "Hint", "Tell me"] { tab.click(button) }
  expect tab.texts(css("#hint")) == [words] and not tab.is_visible("Why?")
}

test "the working goes with its hint, and the next starts closed" {
  tab = told_hint("mild-1", 1)
  tab.click("Why?")
  tab.click(each("Put it in my notes", "Eva’s lowest is exactly 25°", "Next case"))
  expect working_shown(tab).is_empty() and not tab.is_visible("Why?")
  for button in ["Hint", "Tell me"] { tab.click(button) }
  expect working_shown(tab).is_empty() and tab.is_visible("Why?")
}

test "each order that fits has its own values for the limit" {
  expect working_of("mild-1", 4) == [
    "Orders that can end at 24°: 2 of 2",
    "Ada leaves 22–24°, Eva leaves 24°. So Ada’s highest is 22–24°.",
    "Eva leaves 26°, Ada leaves 24°. So Ada’s highest is 24°.",
  ]
}

test "the working ignores the visits that are filled in, and only concludes about a limit" {
  (number, conclusion) = each((5, ""), (6, " So Eva’s lowest is 25°."))
  expect working_of("mild-1", number) == [
    "Orders that can end at 25°: 1 of 4",
    "Ada leaves 22–24°, Eva leaves 25°.{conclusion}",
    "2 orders end with Ada, who leaves 22–24°. That misses 25°.",
    "Ada leaves 22–24°, Finn leaves 19–24°. That misses 25°.",
  ]
}

test "an order that alone ends with its last visitor has its own line" {
  expect working_of("mild-1", 14) == [
    "Orders that can end at 22°: 1 of 2",
    "Eva leaves 25°, Finn leaves 22°.",
    "Finn leaves 22°, Eva leaves 25°. That misses 22°.",
  ]
}

test "an unseen visitor has a line for each suspect" {
  expect working_of("warm-1", 13) == [
    "Orders that can end at 27°: 1 of 4",
    "Finn leaves 27°.",
    "Ada leaves 19–23°. That misses 27°.",
    "Ben leaves 25°. That misses 27°.",
    "Eva leaves 22°. That misses 27°.",
  ]
}

test "an order that fits has just the temperatures on a way to the reading" {
  expect working_of("boiling-1", 12) == [
    "Orders that can end at 25°: 3 of 6",
    "Finn leaves 22°, Gus leaves 21°, Eva leaves 25°. So Eva’s lowest is 25°.",
    "Gus leaves 17–21°, Eva leaves 25–27°, Finn leaves 25°. So Eva’s lowest is 25–27°.",
    "Gus leaves 17–21°, Finn leaves 22°, Eva leaves 25°. So Eva’s lowest is 25°.",
    "2 orders end with Gus, who leaves 21° or less. That misses 25°.",
    "Eva leaves 17–27°, Gus leaves 17–21°, Finn leaves 22°. That misses 25°.",
  ]
}

test "36 orders take 15 lines" {
  shown = working_of("heated-1", 22)
  expect shown.size == 16
    and shown[..6] == [
      "Orders that can end at 21°: 1 of 36",
      "Ben leaves 25°, Gus leaves 19°, Ada leaves 21°.",
      "12 orders end with Ben, who leaves 24–25°. That misses 21°.",
      "6 orders end with Eva, who leaves 26–27°. That misses 21°.",
      "6 orders end with Gus, who leaves 17–19°. That misses 21°.",
      "Ada leaves 23°, Ben leaves 24°, Finn leaves 24°. That misses 21°.",
    ]
  expect shown[15] == "Gus leaves 19°, Ben leaves 24°, Finn leaves 24°. That misses 21°."
}
