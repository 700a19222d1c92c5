// published.tests has the answers to these cases. A degree is 10 high, with 28° at y = 14, so
// 20° is at 94.
import test_tabs { css, open_tab }
import ../playing { pick }

with test_tabs

test "the chart follows a mark" {
  tab = open_tab("/?case=mild-1")
  tab.click("Ada’s lowest is exactly 20°")

  // Ada finds the dial at 17° and turns it to 20°, which falls short of the reading of 22°.
  expect tab.attribute(css("#day-0 .person-0 .pull"), "d") == "M0 124V94"
  expect tab.attribute(css("#day-0 .cap"), "d") == "M-9 94h18"
  expect tab.attribute(css("#day-0 .miss"), "d") == "M155 94h20V74"
  tab.click("Ada’s lowest is exactly 22°")
  expect tab.count(css(".miss")) == 0
  expect tab.count(css(`#day-0 .dial[d="M36 124H105M105 74H175"]`)) == 1
}

test "the chart shades what the notes only narrow down" {
  tab = open_tab("/?case=mild-1")
  tab.click("At least")
  tab.click("Ada’s lowest is at least 20°")
  tab.click("Ada’s highest is at least 25°")
  tab.click("At most")
  tab.click("Ada’s lowest is at most 23°")

  // Ada might bear 20° to 28°, surely bears 23° to 25°, and leaves the dial at 20° to 23°.
  expect tab.attribute(css("#day-0 .maybe"), "d") == "M0 94V14"
  expect tab.attribute(css("#day-0 .surely"), "d") == "M0 64V44"
  expect tab.attribute(css("#day-0 .doubt"), "d") == "M105 94H175V64H105z"
}

// An arrowhead has its tip on the new setting, and its base on the side that the dial came from.
test "an arrow points down for a turn down, and up for a turn up" {
  tab = open_tab("/?case=heated-1")
  tab.click("Finn’s highest is exactly 24°")
  expect tab.attribute(css("#day-0 .pull"), "d") == "M0 24V54"
  expect tab.attribute(css("#day-0 .arrow"), "d") == "M0 54l-5.5 -7h11z"
  tab.click("Gus’s lowest is exactly 17°")
  expect tab.attribute(css("#day-3 .pull"), "d") == "M0 134V124"
  expect tab.attribute(css("#day-3 .arrow"), "d") == "M0 124l-5.5 7h11z"
}

test "a day with three stretches is drawn from its own clues and notes" {
  tab = open_tab("/?case=heated-1")
  tab.click("Gus’s lowest is exactly 17°")
  tab.click("Finn’s lowest is exactly 20°")
  pick(tab, "Thursday lunchtime, 1st visit", "Gus")
  tab.click("Finn, seen on Thursday lunchtime")

  // Thursday has 1, 2 and 2 visits, so its width is cut into eight shares of 43.5.
  for (degrees, place) in [
    ("16°", "36 134"), ("17°", "123 124"), ("20°", "253 94"), ("23°", "384 64"),
  ] {
    expect tab.attribute(css("#day-3 .reading", text: degrees), "transform") == "translate({place})"
  }

  // At lunchtime Gus leaves the dial at 17°, which earns no arrow, and Finn turns it up to 20°.
  expect tab.count(css(`#day-3 .dial[d="M123 124H166M166 124H209M209 94H253"]`)) == 1
  expect tab.attribute(css("#day-3 .chart .person-3"), "transform") == "translate(209 0)"
  expect tab.attribute(css("#day-3 .person-3 .pull"), "d") == "M0 124V94"
  expect tab.count(css("#day-3 .arrow")) == 2

  // The afternoon is still open.
  expect tab.attribute(css("#day-3 .mystery"), "d") == "M253 94L384 64"
  expect tab.count(css("#day-3 .vacancy")) == 2
}

test "a miss is measured from the nearest setting that the notes allow" {
  tab = open_tab("/?case=heated-1")
  tab.click("At most")
  tab.click("Finn’s highest is at most 21°")

  // Finn would leave the dial anywhere from 16° to 21°, and Monday's lunchtime reading is 24°.
  expect tab.attribute(css("#day-0 .miss"), "d") == "M214 84h20V54"
}
