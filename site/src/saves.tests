// What the browser keeps, and what becomes of saves that are damaged.
import json
import test_tabs { css, open_blank_tab, open_tab }
import ./rules/casebook { Entry }

with test_tabs

test "each case keeps its own notes, and the last one played is resumed" {
  tab = open_tab("/")
  tab.click("Ada’s lowest is exactly 20°")
  tab.click("Warm")
  expect tab.count(css(".chosen")) == 0 and tab.is_disabled("Undo")
  tab.click("Ben’s highest is exactly 25°")
  tab.back()
  expect tab.texts(css(".chosen")) == ["20"] and tab.is_disabled("Undo")
  later = open_tab("/")
  expect later.address() == "/?case=warm-1" and later.texts(css(".chosen")) == ["25"]
}

test "saved notes that don't suit the case are ignored" {
  tab = open_tab("/")
  tab.click("Finn’s lowest is exactly 20°")
  saved = tab.stored(:local, "casebook") else panic("nothing was saved")
  (right, wrong) = each(
    (`"person":2`, `"person":3`),
    ("[[0],", "[[1],"),
    ("[[0],", "["),
    ("[null,null]", "[9,null]"),
    ("[[0],[null,null]", "[[0],[2,2]"),
  )
  tab.store(:local, "casebook", saved.replace(right, wrong))
  expect tab.count(css(".chosen")) == 0 and tab.count(css(".stretch")) == 10
}

test "one case's unreadable notes don't cost the others theirs" {
  tab = open_tab("/")
  tab.click("Ada’s lowest is exactly 20°")
  tab.click("Warm")
  tab.click("Ben’s highest is exactly 25°")
  saved = tab.stored(:local, "casebook") else panic("nothing was saved")
  tab.store(:local, "casebook", saved.replace(`"degrees":20`, `"degrees":29`))
  tab.reload()
  expect tab.texts(css(".chosen")) == ["25"]
}

// Notes on Warm 1, and then on Mild 1, with a mark each.
const sound_entries: List<Text> = [
  `{"id":{"level":"warm","number":1},"notes":{"marks":[{"limit":{"person":1,"end":"high"},"relation":"exactly","degrees":25}],"visits":[[null],[null],[null,null,null],[null,null],[null,null],[null,null],[null],[0],[null,null,null],[null,null,null]]}}`,
  `{"id":{"level":"mild","number":1},"notes":{"marks":[{"limit":{"person":0,"end":"low"},"relation":"exactly","degrees":20}],"visits":[[0],[null,null],[1],[null,null],[null,null],[null,null],[2],[null,null],[null,null],[null,null]]}}`,
]

type EntryPart = whole | level | number | person | end | relation | degrees | visitor
type EntryPlace = Int where 0 <= it <= 2

// An entry for another case, with any JSON in place of one part.
fn damaged_entry(part: EntryPart, junk: Str) -> Text {
  entry = sound_entries[0].replace(`"number":1`, `"number":2`)
  match part {
    :whole => junk
    :level => entry.replace(`"warm"`, junk)
    :number => entry.replace(`"number":2`, `"number":` + junk)
    :person => entry.replace(`"person":1`, `"person":` + junk)
    :end => entry.replace(`"high"`, junk)
    :relation => entry.replace(`"exactly"`, junk)
    :degrees => entry.replace("25", junk)
    :visitor => entry.replace("[0]", "[{junk}]")
  }
}

fn damaged_casebook(part: EntryPart, place: EntryPlace, junk: Str) -> Text {
  var entries = copy sound_entries
  entries.insert(place, damaged_entry(part, junk))
  `{"entries":[` + entries.join(",") + "]}"
}

test "whatever else the casebook holds, sound entries are read" (
  part: EntryPart,
  place: EntryPlace,
  junk: json.Sample,
) {
  book = Casebook.parse(damaged_casebook(part, place, json.encode(junk.tree())))
    else panic("nothing was read")
  for text in sound_entries { expect book.entries.has(json.decode<Entry>(text)) }
}

test "sound notes beside a damaged entry are shown, and outlast the next save" {
  tab = open_blank_tab()
  tab.store(:local, "casebook", damaged_casebook(each(EntryPart.all), 1, "-1"))
  tab.visit("/?case=mild-1")
  tab.click("Eva’s lowest is exactly 21°")
  expect tab.texts(css(".chosen")) == ["20", "21"]
  tab.visit("/?case=warm-1")
  expect tab.texts(css(".chosen")) == ["25"]
}

test "the game can still be played when the browser can't save it" {
  tab = open_tab("/")
  tab.set_storage_full(true)
  tab.click("Ada’s lowest is exactly 20°")
  tab.click("Eva’s lowest is exactly 25°")
  expect tab.texts(css(".chosen")) == ["20", "25"]
}

test "cleared notes that don't suit the case, or would replace other notes, are ignored" {
  tab = open_tab("/?case=mild-1")
  for target in ["Finn, seen on Monday afternoon", "Start over"] { tab.click(target) }
  saved = tab.stored(:local, "casebook") else panic("nothing was saved")
  tab.reload()
  expect tab.is_enabled("Undo")
  (right, wrong) = each(("[2,null]", "[2,2]"), ("[[0],[null,null]", "[[0],[1,null]"))
  tab.store(:local, "casebook", saved.replace(right, wrong))
  expect tab.is_disabled("Undo")
}
