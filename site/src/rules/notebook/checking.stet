// Checking notes that have been read back, or are about to be saved.
part of notebook

// Whether a player could have written these notes about this case.
pub fn Notebook.suits(self, puzzle: Puzzle) -> Bool {
  claim result == @is_playable(puzzle)

  headcount = puzzle.headcount()
  @marks.all(mark => mark.limit.person < headcount)
    and @known(headcount).all(bounds => bounds.is_possible())
    and @visits.size == puzzle.clues.size
    and every stretch, clue in puzzle.clues { visits_suit(@visits[stretch], clue, headcount) }
    and are_distinct(@crossings)
    and @crossings.all(crossing => @crossing_suits(crossing, puzzle))
}

fn visits_suit(visits: [Person?], clue: Clue, headcount: Size) -> Bool {
  claim result == respects(visits, clue, headcount)

  choices = clue.choices(headcount)
  visits.size == clue.given.size and has_no_repeats(visits) and every turn, given in clue.given {
    visits[turn] == given
      or (given is none and visits[turn] is some(person) and choices.has(person))
  }
}

fn has_no_repeats(visits: [Person?]) -> Bool {
  claim result == every turn in 0..visits.size {
    every other in 0..visits.size {
      visits[turn] is none or other == turn or visits[other] != visits[turn]
    }
  }

  every turn, visitor in visits { visitor is none or not visits[..turn].has(visitor) }
}

fn are_distinct(crossings: [Crossing]) -> Bool {
  claim result == crossings.all_distinct(crossing => crossing)

  every at, crossing in crossings { not crossings[..at].has(crossing) }
}

fn Notebook.crossing_suits(self, crossing: Crossing, puzzle: Puzzle) -> Bool {
  claim if @visits.size == puzzle.clues.size { result == @could_have_made(crossing, puzzle) }

  (stretch, person) = (crossing.stretch, crossing.person)
  stretch < puzzle.clues.size
    and puzzle.clues[stretch].unaccounted(puzzle.headcount()).has(person)
    and not @visits[stretch].has(person)
    and @spare(puzzle, stretch) >= 0
}
