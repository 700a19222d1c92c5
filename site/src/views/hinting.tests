// Ways to reach a hint and its working, for other tests to share.
import json
import test_tabs { BrowserTab, css, open_blank_tab }
import ../rules/casebook { Casebook, Entry }
import ../rules/hints { next_hint }
import ../rules/level { CaseId }
import ../rules/notebook { Notebook }
import ../rules/sample { cross_off_the_absent }
import ../rules/setter { set_case }

// Opens a case with its earlier hints in the notes, and has this one spelled out. The first is 1.
pub fn told_hint(
  code: Str,
  number: Int,
  has_touch: Bool = false,
  crosses_off: Bool = false,
) -> BrowserTab {
  id = CaseId.parse(code) else panic("no such case")
  puzzle = set_case(id)
  var notes = Notebook.blank(puzzle)
  if crosses_off { cross_off_the_absent(edit notes, puzzle) }
  for _ in 1..number {
    hint = next_hint(puzzle, notes) else panic("the case has too few hints")
    hint.apply(edit notes)
  }

  tab = open_blank_tab()
  if has_touch { tab.add_touch_screen() }
  tab.visit("/?case={code}")
  tab.store(:local, "casebook", json.encode(Casebook { entries: [Entry { id, notes }] }))
  tab.click("Hint")
  tab.click("Tell me")
  tab
}

// The working's heading, and then its lines.
pub fn working_shown(tab: BrowserTab) -> List<Text> {
  tab.texts(css("#working-heading, #working li"))
}
