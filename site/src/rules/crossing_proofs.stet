// What crossing off must never do to a player. These don't use the notebook's own check of its
// crossings, so a slip in that fails a proof here.
import ./dial { Person }
import ./notebook { Crossing, Notebook }
import ./puzzle { Puzzle }

// Nobody who's crossed off is in a visit of that stretch, or was seen or given there.
pub proof fn crossed_off_is_absent(puzzle: Puzzle, notes: Notebook, stretch: Size, person: Person) {
  require notes.is_playable(puzzle) and notes.crossings.has(Crossing { stretch, person })
  claim stretch < puzzle.clues.size and person < puzzle.headcount()
  claim every visitor in notes.visits[stretch] { visitor != person }
  claim not puzzle.clues[stretch].seen.has(person) and not puzzle.clues[stretch].given.has(person)
}

// At least as many people on the list stay uncrossed as went unseen.
pub proof fn enough_are_left(puzzle: Puzzle, notes: Notebook, stretch: Size) {
  require notes.is_playable(puzzle) and stretch < puzzle.clues.size

  spec clue = puzzle.clues[stretch]
  claim clue.unaccounted(puzzle.headcount())
      .count(person => not notes.crossings.has(Crossing { stretch, person }))
    >= clue.unseen()

  if clue.unseen() != 0 and every crossing in notes.crossings { crossing.stretch != stretch } {
    unseen_fit_in(
      puzzle,
      stretch,
      clue.unaccounted(puzzle.headcount())
        .filter(person => not notes.crossings.has(Crossing { stretch, person })),
    )
  }
}

// A player who hasn't crossed off a real visitor can always cross off someone who didn't pass.
pub proof fn the_absent_can_be_crossed_off(
  puzzle: Puzzle,
  notes: Notebook,
  stretch: Size,
  absent: Person,
) {
  require stretch < puzzle.clues.size and puzzle.clues[stretch].unseen() > 0
  require every person in puzzle.answer.lineups[stretch] {
    not notes.is_crossed_off(stretch, person)
  }

  require absent < puzzle.headcount() and not puzzle.answer.lineups[stretch].has(absent)
  require not notes.is_crossed_off(stretch, absent)
  claim notes.spare(puzzle, stretch) > 0

  left = puzzle.clues[stretch].unaccounted(puzzle.headcount())
    .filter(person => not notes.is_crossed_off(stretch, person))
  prove left.has(absent)
  unseen_fit_in(puzzle, stretch, left)
}

// A list that has every unseen visitor is as long as their count, and longer if it has anyone else.
proof fn unseen_fit_in(puzzle: Puzzle, stretch: Size, people: [Person]) {
  require stretch < puzzle.clues.size

  spec clue = puzzle.clues[stretch]
  spec lineup = puzzle.answer.lineups[stretch]

  require every person in lineup {
    clue.given.has(person) or clue.seen.has(person) or people.has(person)
  }

  claim people.size >= clue.unseen()
  claim people.size > clue.unseen() or every person in people { lineup.has(person) }

  unseen = lineup.filter(person => not clue.given.has(person) and not clue.seen.has(person))
  prove lineup.all_distinct(person => person)
  pigeonhole(unseen, person => person, people)
}
