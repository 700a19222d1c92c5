// These play Heated case 1, whose days have three stretches. published.tests has its answer.
import test_tabs { BrowserTab, css, open_tab, wait }
import ../playing { pick }

with test_tabs

test "each day has its own morning, lunchtime and afternoon" {
  tab = open_tab("/?case=heated-1")
  for day, name in ["Monday", "Tuesday", "Wednesday", "Thursday", "Friday"] {
    expect tab.texts(css("#day-{day} h4")) == ["morning", "lunchtime", "afternoon"]
    for place, time in ["morning", "lunchtime", "afternoon"] {
      expect tab.attribute(css("#day-{day} #stretch-{3 * day + place}"), "aria-label")
        == "{name} {time}"
    }
  }

  expect tab.attribute(css("#day-3 .chart"), "aria-label")
    == "Thursday’s readings: 16°, 17°, 20°, 23°"
  expect tab.texts(css("#day-1 .sightings > *"))
    == ["Ada", "Ben", "Eva", "1 unseen", "Ben", "2 unseen"]
}

test "a day with two stretches has no lunchtime" {
  tab = open_tab("/?case=warm-1")
  expect tab.texts(css("#day-4 h4")) == ["morning", "afternoon"]
}

test "an objection is on its own day, and names its own time and reading" {
  tab = open_tab("/?case=heated-1")
  pick(tab, "Thursday lunchtime, 2nd visit", "Finn")
  tab.click("Finn’s lowest is exactly 22°")
  expect tab.count(css(".objection")) == 1
  expect tab.texts(css("#day-3 .objection"))
    == ["By your notes this lunchtime ends at 22° or more, but the reading is 20°."]
}

test "the third visit of a stretch is filled like the others" {
  tab = open_tab("/?case=heated-1")
  pick(tab, "Tuesday afternoon, 3rd visit", "Ada")
  tab.click("Ben, seen on Tuesday afternoon")
  expect tab.texts(css("#stretch-5 .name")) == ["Ben", "2nd", "Ada"]
}

fn days_in_view(tab: BrowserTab) -> List<Int> {
  List.filled_by(5, day => day).filter(day => {
    box = tab.bounding_box(css("#day-{day}"))
    box.x >= 0.0 and box.x + box.width <= 360.0
  })
}

// On a phone the days slide sideways, and only one shows whole.
test "a hint brings its own day into view" {
  set_time_limit(120s)
  (code, mistake, day) = each(
    ("heated-1", "Ben, seen on Tuesday morning", 1),
    ("heated-1", "Finn, seen on Thursday lunchtime", 3),
    ("warm-1", "Ada, seen on Wednesday morning", 2),
  )
  tab = open_tab("/?case={code}")
  tab.resize(360, 740)
  tab.click(mistake)
  tab.scroll_by(css(".week"), -5000.0, 0.0)
  wait(1s)
  expect days_in_view(tab) == [0]
  tab.click("Hint")
  wait(1s)
  expect days_in_view(tab) == [day] and tab.count(css("#day-{day} .hinted")) == 1
}
