// How the visits of a busy day are laid out, which only Chromium can tell.
import test_tabs { BoundingBox, BrowserTab, css, open_tab, role }
import ../playing { open_case, pick, store_notes }
import ../rules/level { CaseId }
import ../rules/notebook { Notebook }
import ../rules/sample { cross_off_the_absent }
import ../rules/setter { set_case }

with test_tabs

// WCAG asks this of anything that's pressed.
const least_target = 24.0

fn center(box: BoundingBox) -> F64 { box.x + box.width / 2.0 }

fn fill_in_week(tab: BrowserTab, id: CaseId) {
  puzzle = set_case(id)
  var notes = Notebook.blank(puzzle)
  cross_off_the_absent(edit notes, puzzle)
  for stretch, lineup in puzzle.answer.lineups {
    for turn, person in lineup { notes.place(stretch, turn, person) }
  }

  store_notes(tab, id, notes)
}

fn expect_clear_week(tab: BrowserTab) {
  // Each visit has a circle or a portrait, and then a name.
  figures = tab.bounding_boxes(css(".visit :is(.blank, .face)"))
  names = tab.bounding_boxes(css(".visit .name"))
  var parts = List<(Int, BoundingBox)>()
  for visit, figure in figures { parts.extend([(visit, figure), (visit, names[visit])]) }

  pins = tab.bounding_boxes(css(".visit .pin"))
  for given, portrait in tab.bounding_boxes(css(".given .face")) {
    parts.push((figures.find(portrait) else panic("a given visit has no figure"), pins[given]))
  }

  for i, label in tab.bounding_boxes(css(".sightings > *, .crossed-off")) {
    parts.push((figures.size + i, label))
  }

  for (owner, box) in parts {
    expect parts.filter(((other, rival)) => other != owner and rival.overlaps(box)).is_empty()
  }

  // The chart rounds its columns to whole units, which are about a pixel each.
  columns = tab.bounding_boxes(css(".chart :is(.vacancy, .maybe)"))
  expect columns.size == figures.size
  for visit, column in columns { expect (center(column) - center(figures[visit])).abs() < 2.5 }

  for slot in tab.bounding_boxes(css(".slot, .stretch .unseen")) {
    expect min(slot.width, slot.height) >= least_target
  }

  expect not tab.overflows_horizontally(css(".stretch h4"))
  if tab.count(css(".crossed-off")) > 0 {
    expect not tab.overflows_horizontally(css(".crossed-off"))
  }
}

// Heated 118 has nine visits on Thursday, and Heated 3 has seven given ones on Wednesday. Boiling
// 232 has the longest names, and lone visits beside crowds.
test "no visit overlaps another, and each is under its column and large enough to press" {
  set_time_limit(120s)
  id = each(
    CaseId { level: :heated, number: 118 },
    CaseId { level: :heated, number: 3 },
    CaseId { level: :boiling, number: 232 },
  )
  tab = open_tab("/?case={id.code()}")
  if each(false, true) { fill_in_week(tab, id) }

  // The days stop sliding at 832 pixels, and are at their narrowest in two columns at 1168.
  for width in [360, 375, 390, 412, 430, 600, 831, 832, 1000, 1168, 1280, 1366, 1920] {
    tab.resize(width, 800)
    expect_clear_week(tab)
  }
}

test "each of nine visits can be pressed on a phone" {
  set_time_limit(120s)
  tab = open_tab("/?case=heated-118")
  tab.resize(360, 740)
  for time in ["morning", "lunchtime", "afternoon"] {
    for (place, name) in [("1st", "Ben"), ("2nd", "Cleo"), ("3rd", "Dev")] {
      pick(tab, "Thursday {time}, {place} visit", name)
    }
  }

  expect tab.texts(css("#day-3 .name")).join(" ") == "Ben Cleo Dev Ben Cleo Dev Ben Cleo Dev"
}

test "on a phone the list fits the window, and five names fit under their button" {
  set_time_limit(120s)
  tab = open_case("boiling-1", has_touch: each(false, true))
  tab.resize(360, 740)
  tab.click("1 unseen on Thursday lunchtime")
  for name in ["Ben", "Cleo", "Eva", "Finn", "Gus"] { tab.click(role(:menuitemcheckbox, name)) }
  list = tab.bounding_box(role(:menu))
  expect list.x >= 0.0
    and list.x + list.width <= 360.0
    and list.y >= 0.0
    and list.y + list.height <= 740.0
  tab.press("escape")

  (words, stretch) = (tab.bounding_box(css(".crossed-off")), tab.bounding_box(css("#stretch-10")))
  button = tab.bounding_box("1 unseen on Thursday lunchtime")
  expect words.x >= stretch.x and words.x + words.width <= stretch.x + stretch.width
  expect words.y >= button.y + button.height
    and words.y + words.height <= stretch.y + stretch.height
  expect_clear_week(tab)
}
