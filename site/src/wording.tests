import ./rules/dial { Range }
import ./rules/sample { mark, players_notes, sample_puzzle }
import ./rules/summary { summarize }

const office: List<Text> = ["Ada", "Ben", "Cleo", "Dev", "Eva", "Finn"]

// With only three totals, most offices have a tie somewhere.
test "whoever ties, in an office of any size, the ending blames just those who turned it farthest" {
  headcount = each(Level.all).headcount
  for draw in 0..3.pow(headcount) {
    totals = List.filled_by(headcount, person => 10 + draw / 3.pow(person) % 3)
    ranked = List
      .filled_by(headcount, person => Charge { person, turns: 2, degrees: totals[person] })
      .sorted_by(charge => -charge.degrees)

    var farthest = List<Text>()
    for person, total in totals {
      if total == totals.max() { farthest.push(office[person]) }
    }

    answer = match farthest {
      _ if totals.min() == totals.max() => "And all are equally to blame."
      [a] => "But mostly {a}."
      [a, b] => "But mostly {a} and {b}."
      [a, b, c] => "But mostly {a}, {b} and {c}."
      [a, b, c, d] => "But mostly {a}, {b}, {c} and {d}."
      [a, b, c, d, e] => "But mostly {a}, {b}, {c}, {d} and {e}."
      else => panic("an office has at most six people")
    }

    expect blame_text(ranked, office[..headcount]) == "Everyone did. {answer}"
  }
}

test span_text {
  Span { least: 16, most: 16 } => "16°"
  Span { least: 16, most: 21 } => "21° or less"
  Span { least: 17, most: 27 } => "17–27°"
  Span { least: 23, most: 28 } => "23° or more"
  Span { least: 28, most: 28 } => "28°"
}

// What's said of the first suspect once these marks are made.
fn summary_after(marks: List<Mark>) -> Text {
  var notes = Notebook.blank(sample_puzzle())
  for made in marks { notes.toggle(made) }
  summary_phrases(summarize(notes, 0, 3)).join(" ")
}

test "a limit isn't narrowed by the marks on the other, unless that settles both" {
  expect summary_after([mark(0, :high, :exactly, 24), mark(0, :low, :at_least, 19)])
    == "lowest 19° or more, highest 24°"
  expect summary_after([mark(0, :low, :at_most, 26), mark(0, :high, :at_most, 22)])
    == "lowest 26° or less, highest 22° or less"
  expect summary_after([mark(0, :low, :at_least, 24), mark(0, :high, :at_most, 24)]) == "24° to 24°"
  expect summary_after([mark(0, :low, :exactly, 28)]) == "28° to 28°"
}

test "several marks on a limit are said as one, and someone else's aren't said" {
  expect summary_after([mark(0, :low, :at_least, 19), mark(0, :low, :exactly, 21)]) == "lowest 21°"
  expect summary_after([mark(0, :low, :at_least, 21), mark(0, :low, :at_most, 21)]) == "lowest 21°"
  expect summary_after([mark(1, :low, :exactly, 21)]) == "range unknown"
}

test "a mark at an end of the dial is named, even if it rules nothing out" {
  expect summary_after([mark(0, :low, :at_least, 16)]) == "lowest 16° or more"
  expect summary_after([mark(0, :high, :at_most, 28)]) == "highest 28° or less"
  expect summary_after([mark(0, :low, :at_least, 16), mark(0, :low, :at_most, 21)])
    == "lowest 16–21°"
  expect summary_after([mark(0, :high, :at_least, 28)]) == "highest 28°"
}

// Whether a reader would take these words to allow this range.
fn words_allow(words: Str, low: Int, high: Int) -> Bool {
  words == "range unknown"
    or words == "{low}° to {high}°"
    or words.split_text(", ").list().all(phrase => {
      (end, some(said)) = phrase.cut(' ') else return false
      value = if end == "lowest" { low } else if end == "highest" { high } else { return false }
      said == "{value}°"
        or (any least in 16..=value { said == "{least}° or more" })
        or (any most in value..=28 { said == "{most}° or less" })
        or any least in 16..=value {
          any most in value..=28 { said == "{least}–{most}°" }
        }
    })
}

test "whatever a player marks, the words allow just the ranges that the marks do" (seed: u32) {
  set_time_limit(120s)
  notes = players_notes(sample_puzzle(), seed)
  for person, known in notes.known(3) {
    words = summary_phrases(summarize(notes, person, 3)).join(" ")
    for low in 16..=28 {
      for high in low..=28 {
        expect words_allow(words, low, high) == known.admits(Range { low, high })
      }
    }
  }
}
