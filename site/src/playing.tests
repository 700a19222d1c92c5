// Ways to set up a case and play it, for the page tests to share.
import json
import test_tabs { BrowserTab, css, open_blank_tab, role }
import ./rules/casebook { Casebook, Entry }
import ./rules/hints { next_hint }
import ./rules/level { CaseId }
import ./rules/notebook { Notebook }
import ./rules/sample { cross_off_the_absent }
import ./rules/setter { set_case }

// The window's width and height, and its touch screen, are set before the page loads.
pub fn open_case(code: Str, window: (Int, Int)? = none, has_touch: Bool = false) -> BrowserTab {
  tab = open_blank_tab()
  if has_touch { tab.add_touch_screen() }
  if window is some((width, height)) { tab.resize(width, height) }
  tab.visit("/?case={code}")
  tab
}

// Makes these the only notes that the browser has.
pub fn store_notes(tab: BrowserTab, id: CaseId, notes: Notebook) {
  tab.store(:local, "casebook", json.encode(Casebook { entries: [Entry { id, notes }] }))
}

// Chooses from a visit's menu.
pub fn pick(tab: BrowserTab, visit: Str, name: Str) {
  tab.click(visit)
  tab.click(role(:option, name))
}

pub fn name_in_list(name: Str) -> Text { role(:menuitemcheckbox, name) }

// Opens a stretch's list of who didn't pass, presses the names and closes it.
pub fn press_names(tab: BrowserTab, stretch: Size, names: List<Text>) {
  tab.click(css("#stretch-{stretch} .unseen"))
  for name in names { tab.click(name_in_list(name)) }
  tab.press("escape")
}

// All that the week says of who's crossed off.
pub fn crossed_off(tab: BrowserTab) -> List<Text> { tab.texts(css(".crossed-off")) }

// The names under a stretch's visits, or "1st" and so on where they're empty.
pub fn visits(tab: BrowserTab, stretch: Size) -> List<Text> {
  tab.texts(css("#stretch-{stretch} .name"))
}

// Marks every limit, and then fills in every visit. Any other value for Finn's highest is a
// mistake.
pub fn fill_in_mild_1(tab: BrowserTab, finns_highest: Int = 22) {
  for (name, low, high) in [("Ada", 22, 24), ("Eva", 25, 26), ("Finn", 19, finns_highest)] {
    tab.click("{name}’s lowest is exactly {low}°")
    tab.click("{name}’s highest is exactly {high}°")
  }

  for (time, first, second) in [
    ("Monday afternoon", "Eva", "Finn"),
    ("Tuesday afternoon", "Eva", "Ada"),
    ("Wednesday morning", "Finn", "Eva"),
    ("Wednesday afternoon", "Ada", "Eva"),
    ("Thursday afternoon", "Finn", "Eva"),
    ("Friday morning", "Ada", "Eva"),
    ("Friday afternoon", "Eva", "Finn"),
  ] {
    pick(tab, "{time}, 1st visit", first)
    pick(tab, "{time}, 2nd visit", second)
  }
}

pub fn solve_by_hints(tab: BrowserTab) {
  while not tab.is_visible("Case closed") {
    for button in ["Hint", "Tell me", "Put it in my notes"] { tab.click(button) }
  }
}

// Opens a case with its earlier hints in the notes, and has this one spelled out. The first is 1.
pub fn told_hint(
  code: Str,
  number: Int,
  has_touch: Bool = false,
  crosses_off: Bool = false,
) -> BrowserTab {
  id = CaseId.parse(code) else panic("no such case")
  puzzle = set_case(id)
  var notes = Notebook.blank(puzzle)
  if crosses_off { cross_off_the_absent(edit notes, puzzle) }
  for _ in 1..number {
    hint = next_hint(puzzle, notes) else panic("the case has too few hints")
    hint.apply(edit notes)
  }

  tab = open_case(code, has_touch: has_touch)
  store_notes(tab, id, notes)
  tab.click("Hint")
  tab.click("Tell me")
  tab
}

// The working's heading, and then its lines.
pub fn working_shown(tab: BrowserTab) -> List<Text> {
  tab.texts(css("#working-heading, #working li"))
}
