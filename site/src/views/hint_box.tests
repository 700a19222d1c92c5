import test_tabs { BrowserTab, css, open_tab }
import ../cast { cast_of }
import ../playing { press_names, store_notes, told_hint }
import ../rules/hints { next_hint }
import ../rules/level { CaseId }
import ../rules/notebook { Mark }
import ../rules/sample { players_notes }
import ../rules/setter { set_case }
import ../rules/solver { Lead }

with test_tabs

test "a hint points, then tells, and then writes" {
  tab = open_tab("/")
  tab.click("Hint")
  expect tab.texts(css("#hint")) == ["What does Monday morning tell you about Ada?"]
  expect tab.attribute(css(".hinted"), "id") == "stretch-0"
  tab.click("Tell me")
  expect tab.has_text(
    css("#hint"),
    "began at 17° and ended at 22°. Only Ada passed, so Ada’s lowest is exactly 22°.",
  )
  tab.click("Put it in my notes")
  expect tab.texts(css(".chosen")) == ["22"] and tab.count(css("#hint")) == 0
  expect tab.texts(css("#progress")) == ["1 of 10 readings explained"]
  tab.click("Undo")
  expect tab.count(css("#hint")) == 0 and tab.count(css(".chosen")) == 0
}

test "a hint finds mistakes first" {
  tab = open_tab("/")
  tab.click("Eva’s highest is exactly 18°")
  tab.click("Finn, seen on Monday afternoon")
  for words in [
    "It isn’t true that Eva’s highest is exactly 18°.",
    "Finn didn’t come 1st on Monday afternoon.",
  ] {
    tab.click("Hint")
    tab.click("Tell me")
    expect tab.is_visible(words)
    tab.click("Put it in my notes")
  }

  expect tab.is_disabled("Start over")
}

test "a hint doesn't follow the player to another case" {
  tab = open_tab("/?case=boiling-1")
  tab.click("Hint")
  tab.click("Mild")
  expect tab.count(css("#hint")) == 0
}

// Asks for a hint and takes it. Returns its nudge and its full words.
fn take_hint(tab: BrowserTab) -> (Text, Text) {
  tab.click("Hint")
  pointer = tab.texts(css("#hint")).join("")
  tab.click("Tell me")
  words = tab.texts(css("#hint")).join("")
  tab.click("Put it in my notes")
  (pointer, words)
}

test "a wrong mark is found first, then a wrong visit, and then a wrong crossing" {
  set_time_limit(120s)
  tab = open_tab("/?case=heated-1")
  press_names(tab, 0, ["Eva"])
  for button in ["Ben, seen on Tuesday morning", "Gus’s highest is exactly 20°"] {
    tab.click(button)
  }

  for words in [
    "It isn’t true that Gus’s highest is exactly 20°.",
    "Ben didn’t come 1st on Tuesday morning.",
    "Eva did pass on Monday morning.",
  ] {
    expect take_hint(tab).1 == words
  }

  expect tab.is_disabled("Start over")
}

test "an order hint names the visitors as they came" {
  tab = open_tab("/?case=heated-1")
  for mark in [
    "Ada’s lowest is exactly 21°",
    "Ada’s highest is exactly 23°",
    "Ben’s lowest is exactly 24°",
  ] {
    tab.click(mark)
  }

  tab.click("Finn’s highest is exactly 24°")
  expect take_hint(tab)
    == (
      "You know enough to fill in Tuesday morning.",
      "On Tuesday morning the dial began at 22° and ended at 24°. With your notes, it can only have been Ada, then Ben.",
    )
}

test "a hint about a limit names the order, if only one can end at the reading" {
  (number, ending) = each(
    (4, "With your notes, no order of visits does that unless Ada’s highest is at most 24°."),
    (6, "With your notes, it can only have been Ada, then Eva, so Eva’s lowest is exactly 25°."),
  )
  expect told_hint("mild-1", number).texts(css("#hint"))[0].ends_with("°. {ending}")
}

// That Finn left 23° alone only shows that his lowest is at most 23°.
test "a hint about a lone visitor says when it leans on the player's notes" {
  tab = open_tab("/?case=mild-5")
  tab.click("At least")
  tab.click("Finn’s lowest is at least 23°")
  var said = List<Text>()
  while not tab.is_visible("Case closed") { said.push(take_hint(tab).1) }
  expect said.filter(words => words.contains("Finn’s lowest")) == [
    "On Thursday afternoon the dial began at 23° and ended at 23°. Only Finn passed, so with your notes, Finn’s lowest is exactly 23°.",
  ]
}

const three_stretch_week: List<Text> = [
  "Monday morning", "Monday lunchtime", "Monday afternoon",
  "Tuesday morning", "Tuesday lunchtime", "Tuesday afternoon",
  "Wednesday morning", "Wednesday lunchtime", "Wednesday afternoon",
  "Thursday morning", "Thursday lunchtime", "Thursday afternoon",
  "Friday morning", "Friday lunchtime", "Friday afternoon",
]

fn in_words(mark: Mark, names: [Text]) -> Text {
  end = if mark.limit.end == :low { "lowest" } else { "highest" }
  relation = match mark.relation {
    :exactly => "exactly"
    :at_least => "at least"
    :at_most => "at most"
  }

  "{names[mark.limit.person]}’s {end} is {relation} {mark.degrees}°"
}

// What a hint means is proved. This reads back what the page says of it, without the page's
// wording.
// The seeds were picked to bring up every kind of hint.
test "the page words each hint truly, from a player's mistaken notes to the end of the case" {
  set_time_limit(120s)
  (id, seed): (CaseId, u32) =
    each((CaseId { level: :heated, number: 1 }, 8), (CaseId { level: :boiling, number: 2 }, 6))
  puzzle = set_case(id)
  names: List<Text> = cast_of(id).map(coworker => copy coworker.first_name)
  var notes = players_notes(puzzle, seed), kinds = Set<Text>()
  tab = open_tab("/?case={id.code()}")
  store_notes(tab, id, notes)

  while next_hint(puzzle, notes) is some(hint) {
    (pointer, words) = take_hint(tab)
    match hint {
      :mistake(:wrong_mark(mark)) => {
        kinds.add("wrong mark")
        expect pointer == "Check your notes on {names[mark.limit.person]}."
        expect words == "It isn’t true that {in_words(mark, names)}."
      }
      :mistake(:wrong_visit(stretch, turn, person)) => {
        kinds.add("wrong visit")
        (time, place) = (three_stretch_week[stretch], ["1st", "2nd", "3rd"][turn])
        expect pointer == "Check your visits on {time}."
        expect words == "{names[person]} didn’t come {place} on {time}."
      }
      :mistake(:wrong_crossing(stretch, person)) => {
        kinds.add("wrong crossing")
        time = three_stretch_week[stretch]
        expect pointer == "Check who you’ve crossed off on {time}."
        expect words == "{names[person]} did pass on {time}."
      }
      :limit(stretch, mark) => {
        kinds.add("limit")
        (time, clue, name) =
          (three_stretch_week[stretch], puzzle.clues[stretch], names[mark.limit.person])
        is_alone = notes.visits[stretch] == [some(mark.limit.person)]
        possible = Lead(clue, names.size).candidates(notes.known(names.size))
        why = if is_alone {
          "Only {name} passed, so"
        } else if clue.given.size > 1 and possible.size == 1 {
          order = puzzle.answer.lineups[stretch].map(person => names[person]).join(", then ")
          "With your notes, it can only have been {order}, so"
        } else {
          "With your notes, no order of visits does that unless"
        }

        expect pointer == "What does {time} tell you about {name}?"
        expect words
          == "On {time} the dial began at {clue.before}° and ended at {clue.after}°. {why} {in_words(mark, names)}."
      }
      :order(stretch, _) => {
        kinds.add("order")
        (time, clue) = (three_stretch_week[stretch], puzzle.clues[stretch])
        order = puzzle.answer.lineups[stretch].map(person => names[person]).join(", then ")
        expect pointer == "You know enough to fill in {time}."
        expect words
          == "On {time} the dial began at {clue.before}° and ended at {clue.after}°. With your notes, it can only have been {order}."
      }
    }

    hint.apply(edit notes)
  }

  expect tab.is_visible("Case closed") and kinds.size == 5
}
