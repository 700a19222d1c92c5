// Links and saved notes name a case only by its level and number. So once a case is published, it
// has to stay the same, in all that the player is told and has to find. If a test here fails, undo
// the change, or give the new cases new addresses. Don't update what's expected.
import codec
import sha256
import test_tabs { css, open_blank_tab, open_tab }
import ./cast { cast_of }
import ./playing { crossed_off, press_names, visits }
import ./rules/level { CaseId, Level }
import ./rules/setter { set_case }

fn names_in(id: CaseId) -> List<Text> { cast_of(id).map(coworker => copy coworker.first_name) }

// The first line has the suspects. Each other line is a stretch, with its readings, the real order,
// the given visits and the people who were seen.
fn case_file(id: CaseId) -> Text {
  puzzle = set_case(id)
  names = names_in(id)
  var suspects = List<Text>()
  for person, range in puzzle.answer.ranges {
    suspects.push("{names[person]} {range.low}-{range.high}")
  }

  var lines: List<Text> = [suspects.join(", ")]
  for stretch, clue in puzzle.clues {
    order = puzzle.answer.lineups[stretch].map(person => names[person]).join(" ")
    given = clue.given.map(visitor => if visitor is some(person) { names[person] } else { "?" })
    seen = clue.seen.map(person => names[person]).join(" ")
    lines.push("{clue.before} {order} {clue.after}, given [{given.join(" ")}], seen [{seen}]")
  }

  lines.join("\n")
}

fn fingerprint(level: Level, numbers: [Int]) -> Text {
  var files = ""
  for number in numbers { files.add(case_file(CaseId { level, number })) }
  codec.hex(sha256.sha256(files)[..8])
}

test "Mild 1 stays as it was published" {
  expect case_file(CaseId { level: :mild, number: 1 }) == """
    Ada 22-24, Eva 25-26, Finn 19-22
    17 Ada 22, given [Ada], seen []
    22 Eva Finn 22, given [? ?], seen [Eva Finn]
    27 Eva 26, given [Eva], seen []
    26 Eva Ada 24, given [? ?], seen [Ada Eva]
    17 Finn Eva 25, given [? ?], seen [Eva Finn]
    25 Ada Eva 25, given [? ?], seen [Ada]
    18 Finn 19, given [Finn], seen []
    19 Finn Eva 25, given [? ?], seen [Finn]
    27 Ada Eva 25, given [? ?], seen [Ada]
    25 Eva Finn 22, given [? ?], seen [Eva Finn]
    """
}

test "Warm 1 stays as it was published" {
  expect case_file(CaseId { level: :warm, number: 1 }) == """
    Ada 19-23, Ben 24-25, Eva 18-22, Finn 26-27
    28 Finn 27, given [?], seen []
    27 Eva 22, given [?], seen []
    28 Finn Ada Ben 24, given [? ? ?], seen [Ada Finn]
    24 Ada Finn 26, given [? ?], seen [Ada Finn]
    28 Ben Ada 23, given [? ?], seen [Ada Ben]
    23 Finn Eva 22, given [? ?], seen [Eva Finn]
    16 Eva 18, given [?], seen []
    18 Ada 19, given [Ada], seen []
    24 Ada Finn Ben 25, given [? ? ?], seen [Ada Ben]
    25 Finn Eva Ben 24, given [? ? ?], seen [Ben Eva Finn]
    """
}

test "Heated 1 stays as it was published" {
  expect case_file(CaseId { level: :heated, number: 1 }) == """
    Ada 21-23, Ben 24-25, Eva 26-27, Finn 20-24, Gus 17-19
    28 Eva 27, given [?], seen []
    27 Finn 24, given [Finn], seen []
    24 Ada Eva 26, given [? ?], seen [Ada]
    22 Ada Ben 24, given [? ?], seen [Ada Ben]
    24 Eva Ben 25, given [? ?], seen [Eva]
    25 Ben Gus Ada 21, given [? ? ?], seen [Ben]
    23 Eva Gus Finn 20, given [? ? ?], seen [Eva Gus]
    20 Ben Gus 19, given [? ?], seen [Ben]
    19 Gus Eva Ada 23, given [? ? ?], seen [Eva Gus]
    16 Gus 17, given [Gus], seen []
    17 Gus Finn 20, given [? ?], seen [Finn]
    20 Ben Ada 23, given [? ?], seen [Ada Ben]
    28 Eva Finn 24, given [? ?], seen [Eva Finn]
    24 Finn Eva Ben 25, given [? ? ?], seen [Ben Eva Finn]
    25 Gus Ben 24, given [? ?], seen [Ben Gus]
    """
}

test "Boiling 1 stays as it was published" {
  expect case_file(CaseId { level: :boiling, number: 1 }) == """
    Ada 24-26, Ben 21-22, Cleo 19-21, Eva 26-27, Finn 22-25, Gus 18-21
    18 Ben 21, given [Ben], seen []
    21 Finn Cleo 21, given [? ?], seen [Cleo Finn]
    21 Gus Ada 24, given [? ?], seen [Gus]
    18 Cleo 19, given [Cleo], seen []
    19 Cleo Finn 22, given [? ?], seen [Cleo Finn]
    22 Gus Eva 26, given [? ?], seen [Gus]
    17 Gus Eva Finn 25, given [? ? ?], seen [Eva Finn Gus]
    25 Gus 21, given [Gus], seen []
    21 Eva Cleo 21, given [? ?], seen [Cleo Eva]
    28 Eva 27, given [Eva], seen []
    27 Ada 26, given [?], seen []
    26 Finn Ben 22, given [Finn Ben], seen []
    17 Gus 18, given [?], seen []
    18 Cleo Ada 24, given [? ?], seen [Cleo]
    24 Ben Eva 26, given [? ?], seen [Ben]
    """
}

// This case changes if evidence that needs a morning is worth one point more.
test "Boiling 23 keeps its ranges and its Monday" {
  expect case_file(CaseId { level: :boiling, number: 23 }).lines()[..4].join("\n") == """
    Ada 26-27, Ben 22-25, Cleo 18-19, Dev 24-25, Eva 21-22, Hana 20-23
    26 Cleo 19, given [Cleo], seen []
    19 Eva 21, given [?], seen []
    21 Hana Ada 26, given [? ?], seen [Hana]
    """
}

// This case has just enough to put in order that the setter doesn't find it dull.
test "Mild 48 keeps its ranges and its Monday" {
  expect case_file(CaseId { level: :mild, number: 48 }).lines()[..3].join("\n") == """
    Eva 24-25, Gus 22-26, Hana 20-23
    28 Eva 25, given [?], seen []
    25 Hana 23, given [Hana], seen []
    """
}

test "the first twenty cases of each level, and a few late ones, stay as they were published" {
  set_time_limit(120s)
  (level, published) = each(
    (Level.mild, "36b78f9be01674c9"),
    (Level.warm, "10e7a1f8b7b2696a"),
    (Level.heated, "aed4971b8c396444"),
    (Level.boiling, "4d4e67ccadc875bc"),
  )
  expect fingerprint(level, List.filled_by(20, i => i + 1) + [365, 65_537, 999_999]) == published
}

test "the first 300 cases of each level stay as they were published, a hundred at a time" {
  set_time_limit(120s)
  (level, first, published) = each(
    (Level.mild, 1, "5cfd1843e562427e"),
    (Level.mild, 101, "7a58e93f2b2164db"),
    (Level.mild, 201, "caa0bc067718ea54"),
    (Level.warm, 1, "15d9c27c2fc3c39f"),
    (Level.warm, 101, "f7eb4c7558364f8d"),
    (Level.warm, 201, "1e8aa34def83a6e6"),
    (Level.heated, 1, "f6d442d40f3414d7"),
    (Level.heated, 101, "c5c7747f92ef91b8"),
    (Level.heated, 201, "f7549415b06f5552"),
    (Level.boiling, 1, "f8305f1d8650f172"),
    (Level.boiling, 101, "7431f48027136285"),
    (Level.boiling, 201, "7366e7cda75d0fab"),
  )
  expect fingerprint(level, List.filled_by(100, i => first + i)) == published
}

// Few cases reach their level's limit on unseen visits, so the fingerprints can miss a small
// change.
test "the levels keep their sizes" {
  expect Level.all.map(level => (level.headcount, level.stretches_a_day, level.crowd, level.unseen))
    == [(3, 2, 2, 3), (4, 2, 3, 5), (5, 3, 3, 9), (6, 3, 3, 15)]
}

test "a link keeps its spelling" {
  expect Level.all.map(level => CaseId { level, number: 12 }.code())
    == ["mild-12", "warm-12", "heated-12", "boiling-12"]
}

// The tests above run as native code, so this one checks that the page's JavaScript agrees.
test "the page shows the published case" with test_tabs {
  set_time_limit(120s)
  id = CaseId { level: each(Level.all), number: each(1, 999_999) }
  clues = set_case(id).clues
  names = names_in(id)
  tab = open_tab("/?case={id.code()}")
  expect tab.texts(css(".suspect h3")) == names

  var readings = List<Text>()
  for stretch, clue in clues {
    if stretch % id.level.stretches_a_day == 0 { readings.push("{clue.before}°") }
    readings.push("{clue.after}°")
    expect tab.texts(css("#stretch-{stretch} .given .name"))
      == clue.given.filter_map(visitor => visitor).map(person => names[person])
    expect tab.texts(css("#stretch-{stretch} .sightings .seen"))
      == clue.seen.map(person => names[person])
    expect tab.count(css("#stretch-{stretch} .visit")) == clue.given.size
  }

  expect tab.texts(css(".day .reading")) == readings
}

test "notes that were saved by the published page are still read" with test_tabs {
  tab = open_tab("/?case=warm-1")
  tab.store(
    :local,
    "casebook",
    """
      \{"entries":[\{"id":\{"level":"warm","number":1},"notes":\{"marks":[
        \{"limit":\{"person":0,"end":"low"},"relation":"exactly","degrees":19},
        \{"limit":\{"person":1,"end":"high"},"relation":"at_most","degrees":26},
        \{"limit":\{"person":3,"end":"low"},"relation":"at_least","degrees":24}
      ],"visits":[
        [3],[null],[3,null,1],[null,null],[null,null],[null,null],[null],[0],[null,null,null],
        [null,null,null]
      ]}}]}
      """,
  )
  expect tab.texts(css(".range"))
    == ["lowest 19°", "highest 26° or less", "range unknown", "lowest 24° or more"]
  expect tab.texts(css("#day-0 .name")) == ["Finn", "1st"]
  expect tab.texts(css("#stretch-2 .name")) == ["Finn", "2nd", "Ben"]
}

const notes_from_before = `{"entries":[{"id":{"level":"warm","number":1},"notes":{"marks":[{"limit":{"person":1,"end":"high"},"relation":"exactly","degrees":25}],"visits":[[3],[null],[null,null,null],[null,null],[null,null],[null,null],[null],[0],[null,null,null],[null,null,null]]}},{"id":{"level":"mild","number":1},"notes":{"marks":[{"limit":{"person":0,"end":"low"},"relation":"exactly","degrees":22}],"visits":[[0],[null,null],[1],[null,null],[null,null],[0,1],[2],[null,null],[null,null],[null,null]]}}]}`

test "notes from before there was crossing off open as they were, and can be added to"
    with test_tabs {
  tab = open_blank_tab()
  tab.store(:local, "casebook", notes_from_before)
  tab.visit("/?case=mild-1")
  marks: List<Text> = ["lowest 22°", "range unknown", "range unknown"]
  expect tab.texts(css(".range")) == marks and visits(tab, 5) == ["Ada", "Eva"]
  expect crossed_off(tab).is_empty()
  press_names(tab, 5, ["Finn"])
  tab.reload()
  expect tab.texts(css(".range")) == marks and visits(tab, 5) == ["Ada", "Eva"]
  expect crossed_off(tab) == ["not Finn"]
  tab.visit("/?case=warm-1")
  expect tab.texts(css(".chosen")) == ["25"]
    and visits(tab, 0) == ["Finn"]
    and crossed_off(tab).is_empty()
}

test "saved crossings keep their spelling" with test_tabs {
  tab = open_blank_tab()
  saved = notes_from_before.replace("]]}}]}", `]],"crossings":[{"stretch":8,"person":2}]}}]}`)
  tab.store(:local, "casebook", saved)
  tab.visit("/?case=mild-1")
  expect tab.texts(css("#stretch-8 .crossed-off")) == ["not Finn"]
}
