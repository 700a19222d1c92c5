import random
import ./level { CaseId }
import ./sample { sample_answer, sample_puzzle }
import ./setter { set_case }

test "an exact guess can be taken back without losing the bounds under it" {
  var notes = Notebook.blank(sample_puzzle())
  notes.toggle(sample.mark(0, :low, :at_most, 20))
  notes.toggle(sample.mark(0, :low, :exactly, 18))
  expect notes.known(3)[0].span(:low) == Span.only(18)
  notes.toggle(sample.mark(0, :low, :exactly, 18))
  expect notes.known(3)[0].span(:low) == Span { least: 16, most: 20 }
}

test "a lowest that's put above the highest replaces it" {
  var notes = Notebook.blank(sample_puzzle())
  notes.write(sample.mark(0, :high, :exactly, 20))
  notes.write(sample.mark(0, :low, :exactly, 21))
  expect notes.marks == [sample.mark(0, :low, :exactly, 21)]
}

test "no run of marks leaves a person without a possible range" (marks: List<Mark>) {
  var notes = Notebook { marks: [], visits: [] }
  for mark in marks {
    notes.toggle(Mark { ..mark, limit: Limit { ..mark.limit, person: mark.limit.person % 2 } })
    expect notes.known(2).all(bounds => bounds.is_possible())
  }
}

test "placing someone twice in a stretch swaps them" {
  var notes = Notebook.blank(sample_puzzle())
  notes.place(0, 0, 0)
  notes.place(0, 1, 0)
  expect notes.visits[0] == [none, 0]
  notes.place(0, 0, 1)
  notes.place(0, 0, 0)
  expect notes.visits[0] == [0, 1]
}

test "a case is solved only when every limit and every visit is right" {
  puzzle = sample_puzzle()
  var notes = Notebook.blank(puzzle)
  for person, range in sample_answer.ranges {
    notes.write(sample.mark(person, :low, :exactly, range.low))
    notes.write(sample.mark(person, :high, :exactly, range.high))
  }

  expect not notes.solves(puzzle)
  for stretch, lineup in sample_answer.lineups {
    for turn, person in lineup { notes.place(stretch, turn, person) }
  }

  expect notes.solves(puzzle)
  notes.write(sample.mark(2, :high, :exactly, 23))
  expect not notes.solves(puzzle)
}

test "notes that no player could have written don't suit the case" {
  puzzle = sample_puzzle()
  var notes = Notebook.blank(puzzle)
  expect notes.suits(puzzle)
  (stretch, visits): (Size, List<Person?>) = each(
    (0, [1, 1]),     // Nobody passes twice.
    (0, [2, none]),  // Both visitors were seen, and this is neither.
    (0, [none]),
    (1, [3]),     // There are only three people.
    (3, [none]),  // These visits are given.
    (4, [2, 0]),
  )
  notes.visits[stretch] = visits
  expect not notes.suits(puzzle)
}

test "marks that can't all be true, or that are about a stranger, don't suit the case" {
  puzzle = sample_puzzle()
  other = each(sample.mark(0, :high, :at_most, 20), sample.mark(3, :low, :exactly, 21))
  var notes = Notebook.blank(puzzle)
  notes.marks.push(sample.mark(0, :low, :at_least, 21))
  expect notes.suits(puzzle)
  notes.marks.push(other)
  expect not notes.suits(puzzle)
}

test "a name takes the place of the last guess, and never of someone who was seen or given" {
  (given, seen, before, after): (List<Person?>, List<Person>, List<Person?>, List<Person?>) = each(
    ([none, none, none], [0, 1], [4, 1, none], [4, 1, 0]),
    ([none, none, none], [0, 1], [4, 5, 1], [4, 0, 1]),
    ([none, none, none], [0, 1], [1, 4, 5], [1, 4, 0]),
    ([none, none, 2], [0], [4, 5, 2], [4, 0, 2]),
  )
  var notes = Notebook { marks: [], visits: [before] }
  notes.toggle_visitor(0, Clue { before: 20, after: 20, given, seen }, 0)
  expect notes.visits == [after]
}

test "a limit that's hemmed in from both sides counts, but one wrong visit keeps the case open" {
  puzzle = sample_puzzle()
  var notes = Notebook.blank(puzzle)
  for person, range in sample_answer.ranges {
    for relation in [Relation.at_least, :at_most] {
      notes.write(sample.mark(person, :low, relation, range.low))
      notes.write(sample.mark(person, :high, relation, range.high))
    }
  }

  for (stretch, turn, person) in [(0, 0, 0), (0, 1, 1), (1, 0, 1), (2, 0, 0)] {
    notes.place(stretch, turn, person)
  }

  expect not notes.solves(puzzle)
  notes.place(0, 0, 1)
  expect notes.solves(puzzle)
}

test "crossing someone off empties their visit, which stays empty when they're brought back" {
  puzzle = sample_puzzle()
  var notes = Notebook.blank(puzzle)
  notes.place(1, 0, 2)
  notes.toggle_crossing(puzzle, 1, 2)
  notes.place(1, 0, 2)
  expect notes.is_crossed_off(1, 2) and notes.visits[1] == [none]
  notes.toggle_crossing(puzzle, 1, 2)
  expect notes == Notebook.blank(puzzle)
}

test "crossings that no player could have made don't suit the case" {
  puzzle = sample_puzzle()
  var notes = Notebook.blank(puzzle)
  notes.place(2, 0, 0)
  for person in [0, 1] { notes.toggle_crossing(puzzle, 1, person) }
  expect notes.suits(puzzle)
  (stretch, person) = each(
    (0, 0),  // This person was seen.
    (0, 2),  // Nobody went unseen.
    (1, 0),  // They're crossed off already.
    (1, 2),  // Nobody would be left.
    (2, 0),  // They're in the visit.
    (2, 3),  // There are only three people.
    (3, 1),  // This visit is given.
    (7, 0),  // There are only seven stretches.
  )
  notes.crossings.push(Crossing { stretch, person })
  expect not notes.suits(puzzle)
}

// The model has a list of names for each stretch, and counts from the answer who went unseen.
test "any run of crossings and visits goes as the rules say" (id: CaseId, seed: u32) {
  set_time_limit(120s)
  puzzle = set_case(id)
  var rng = random.new(seed), notes = Notebook.blank(puzzle)
  var visits = copy notes.visits, crossed = List.filled(visits.size, List<Person>())
  for _ in 0..300 {
    stretch = rng.below(puzzle.clues.size)
    clue = puzzle.clues[stretch]
    listed = List
      .filled_by(puzzle.headcount(), person => person)
      .filter(person => not clue.seen.has(person) and not clue.given.has(person))
    unseen = puzzle.answer.lineups[stretch].count(person => listed.has(person))
    expect clue.unaccounted(puzzle.headcount()) == if unseen == 0 { [] } else { listed }
    if unseen == 0 { continue }

    person = listed[rng.below(listed.size)]
    turn = rng.below(clue.given.size)
    if rng.below(2) == 0 and clue.given[turn] is none {
      notes.place(stretch, turn, person)
      if not crossed[stretch].has(person) {
        if visits[stretch].find(person) is some(was) { visits[stretch].swap(was, turn) }
        visits[stretch][turn] = person
      }
    } else {
      notes.toggle_crossing(puzzle, stretch, person)
      if crossed[stretch].has(person) {
        crossed[stretch].retain(other => other != person)
      } else if listed.size - crossed[stretch].size > unseen {
        crossed[stretch].push(person)
        visits[stretch] =
          visits[stretch].map(visitor => if visitor == person { none } else { visitor })
      }
    }

    expect notes.visits == visits and notes.suits(puzzle)
    for each_stretch, people in crossed {
      for other in 0..puzzle.headcount() {
        expect notes.is_crossed_off(each_stretch, other) == people.has(other)
      }
    }
  }
}
