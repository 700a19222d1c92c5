import random
import ../level { CaseId }
import ../sample { sample_puzzle }
import ../setter { set_case }

test "crossing someone off empties their visit, which stays empty when they're brought back" {
  puzzle = sample_puzzle()
  var notes = Notebook.blank(puzzle)
  notes.place(1, 0, 2)
  notes.toggle_crossing(puzzle, 1, 2)
  notes.place(1, 0, 2)
  expect notes.is_crossed_off(1, 2) and notes.visits[1] == [none]
  notes.toggle_crossing(puzzle, 1, 2)
  expect notes == Notebook.blank(puzzle)
}

// The model has a list of names for each stretch, and counts from the answer who went unseen.
test "any run of crossings and visits goes as the rules say" (id: CaseId, seed: u32) {
  set_time_limit(120s)
  puzzle = set_case(id)
  var rng = random.new(seed), notes = Notebook.blank(puzzle)
  var visits = copy notes.visits, crossed = List.filled(visits.size, List<Person>())
  for _ in 0..300 {
    stretch = rng.below(puzzle.clues.size)
    clue = puzzle.clues[stretch]
    listed = List
      .filled_by(puzzle.headcount(), person => person)
      .filter(person => not clue.seen.has(person) and not clue.given.has(person))
    unseen = puzzle.answer.lineups[stretch].count(person => listed.has(person))
    expect clue.unaccounted(puzzle.headcount()) == if unseen == 0 { [] } else { listed }
    if unseen == 0 { continue }

    person = listed[rng.below(listed.size)]
    turn = rng.below(clue.given.size)
    if rng.below(2) == 0 and clue.given[turn] is none {
      notes.place(stretch, turn, person)
      if not crossed[stretch].has(person) {
        if visits[stretch].find(person) is some(was) { visits[stretch].swap(was, turn) }
        visits[stretch][turn] = person
      }
    } else {
      notes.toggle_crossing(puzzle, stretch, person)
      if crossed[stretch].has(person) {
        crossed[stretch].retain(other => other != person)
      } else if listed.size - crossed[stretch].size > unseen {
        crossed[stretch].push(person)
        visits[stretch] =
          visits[stretch].map(visitor => if visitor == person { none } else { visitor })
      }
    }

    expect notes.visits == visits and notes.suits(puzzle)
    for each_stretch, people in crossed {
      for other in 0..puzzle.headcount() {
        expect notes.is_crossed_off(each_stretch, other) == people.has(other)
      }
    }
  }
}
