// Crossing off who didn't pass. crossing_proofs.stet has what that must never do to a player.
part of notebook

// Brings someone back, or else crosses them off and empties their visit. That's refused if there's
// nobody to spare.
pub fn Notebook.toggle_crossing(edit self, puzzle: Puzzle, stretch: Size, person: Person) {
  claim @is_crossed_off(stretch, person)
    == (not (old self).is_crossed_off(stretch, person) and (old self).spare(puzzle, stretch) > 0)

  // No mark changes, nobody else is crossed off or brought back, and no other stretch changes.
  claim @marks == old @marks and @visits.size == (old @visits).size
  claim every other: Crossing {
    other == Crossing { stretch, person } or @crossings.has(other) == (old @crossings).has(other)
  }

  claim every other, visits in old @visits { other == stretch or @visits[other] == visits }

  // The only visit that changes is that of someone who has just been crossed off, which is emptied.
  claim if (old self).is_playable(puzzle) {
    every turn, visitor in (old @visits)[stretch] {
      @visits[stretch][turn]
        == if visitor == person and @is_crossed_off(stretch, person) { none } else { visitor }
    }
  }

  claim if (old self).is_playable(puzzle)
      and puzzle.clues[stretch].unaccounted(puzzle.headcount()).has(person) {
    @is_playable(puzzle)
  }

  if @is_crossed_off(stretch, person) { return @bring_back(stretch, person) }
  if @spare(puzzle, stretch) <= 0 { return }
  if @visits[stretch].find(person) is some(turn) { @place(stretch, turn, none) }
  @crossings.push(Crossing { stretch, person })
  prove every other in 0..puzzle.clues.size {
    @spare(puzzle, other) >= (old self).spare(puzzle, other) - Int(other == stretch)
  } by {
    costs_one_spare(old self, self, puzzle, Crossing { stretch, person }, other)
  }
}

pub fn Notebook.bring_back(edit self, stretch: Size, person: Person) {
  claim @marks == old @marks and @visits == old @visits
  claim every other: Crossing {
    @crossings.has(other) == (other != Crossing { stretch, person } and (old @crossings).has(other))
  }

  claim every puzzle: Puzzle {
    if (old self).is_playable(puzzle) { @is_playable(puzzle) }
  }

  @crossings.retain(other => other != Crossing { stretch, person })
}

pub fn Notebook.is_crossed_off(self, stretch: Size, person: Person) -> Bool {
  @crossings.has(Crossing { stretch, person })
}

// How many more people can be crossed off in this stretch.
pub fn Notebook.spare(self, puzzle: Puzzle, stretch: Size) -> Int {
  clue = puzzle.clues[stretch]
  listed = clue.unaccounted(puzzle.headcount())
  listed.count(person => not @is_crossed_off(stretch, person)) - clue.unseen()
}

// A crossing leaves its own stretch at most one fewer to spare, and the others as many as before.
proof fn costs_one_spare(
  earlier: Notebook,
  later: Notebook,
  puzzle: Puzzle,
  added: Crossing,
  stretch: Size,
) {
  require later.crossings == earlier.crossings + [added] and stretch < puzzle.clues.size
  claim later.spare(puzzle, stretch)
    >= earlier.spare(puzzle, stretch) - Int(stretch == added.stretch)

  listed = puzzle.clues[stretch].unaccounted(puzzle.headcount())
  if stretch == added.stretch and listed.find(added.person) is some(at) {
    count_differs_at(
      listed,
      at,
      person => not earlier.is_crossed_off(stretch, person),
      person => not later.is_crossed_off(stretch, person),
    )
  } else {
    count_same(
      listed,
      person => not earlier.is_crossed_off(stretch, person),
      person => not later.is_crossed_off(stretch, person),
    )
  }
}
