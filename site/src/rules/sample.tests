// A small case that was worked out by hand, and players' notes on any case, for other tests to
// share.
import random
import ./clues { Answer, Clue }
import ./dial { Degrees, End, Limit, Person, Range, all_limits, dial_max, dial_min }
import ./notebook { Mark, Notebook, Relation }
import ./puzzle { Puzzle }

pub const sample_clues: List<Clue> = [
  Clue { before: 21, after: 20, given: [none, none], seen: [0, 1] },
  Clue { before: 28, after: 25, given: [none] },
  Clue { before: 16, after: 18, given: [none] },
  Clue { before: 19, after: 23, given: [1] },
  Clue { before: 16, after: 19, given: [0, 2] },
  Clue { before: 27, after: 22, given: [2] },
  Clue { before: 17, after: 19, given: [2] },
]

pub const sample_answer = Answer {
  ranges: [Range { low: 18, high: 20 }, Range { low: 23, high: 25 }, Range { low: 19, high: 22 }],
  lineups: [[1, 0], [1], [0], [1], [0, 2], [2], [2]],
}

pub fn sample_puzzle() -> Puzzle {
  Puzzle.checked(sample_clues, sample_answer) else panic("the sample isn't fair")
}

pub fn mark(person: Person, end: End, relation: Relation, degrees: Degrees) -> Mark {
  Mark { limit: Limit { person, end }, relation, degrees }
}

// Crosses off everyone who can rightly be crossed off.
pub fn cross_off_the_absent(edit notes: Notebook, puzzle: Puzzle) {
  for stretch, clue in puzzle.clues {
    for person in clue.unaccounted(puzzle.headcount()) {
      if puzzle.answer.lineups[stretch].has(person) { continue }
      notes.toggle_crossing(puzzle, stretch, person)
      expect notes.is_crossed_off(stretch, person)
    }
  }
}

// The notes of a player who has got some way, by moves that the page offers. Depending on the seed,
// they may have made a few moves or many, and with or without mistakes.
pub fn players_notes(puzzle: Puzzle, seed: u32) -> Notebook {
  var rng = random.new(seed), notes = Notebook.blank(puzzle)
  limits = all_limits(puzzle.headcount())
  slips_in_ten = [0, 0, 1, 5][rng.below(4)]
  for _ in 0..rng.below(100) {
    is_careful = rng.below(10) >= slips_in_ten
    if rng.below(2) == 0 {
      limit = limits[rng.below(limits.size)]
      truth = puzzle.answer.ranges[limit.person].at(limit.end)
      relation = Relation.all[rng.below(3)]
      least = if is_careful and relation != :at_least { truth } else { dial_min }
      most = if is_careful and relation != :at_most { truth } else { dial_max }
      notes.toggle(Mark { limit, relation, degrees: rng.between(least, most) })
      continue
    }

    stretch = rng.below(puzzle.clues.size)
    clue = puzzle.clues[stretch]
    turn = rng.below(clue.given.size)
    if clue.given[turn] is not none { continue }
    choices = clue.choices(puzzle.headcount())
    guess = choices[rng.below(choices.size)]
    notes.place(
      stretch,
      turn,
      if is_careful { puzzle.answer.lineups[stretch][turn] } else { guess },
    )
  }

  for stretch, clue in puzzle.clues {
    for person in clue.unaccounted(puzzle.headcount()) {
      is_careful = rng.below(10) >= slips_in_ten
      if rng.below(2) == 0 or (is_careful and puzzle.answer.lineups[stretch].has(person)) {
        continue
      }

      notes.toggle_crossing(puzzle, stretch, person)
    }
  }

  notes
}
