// Filling in visits, from a menu or by pressing a name.
part of notebook

// Fills in a visit, or empties it. Someone who's already in this stretch swaps places. Someone
// who's crossed off is refused, since a tab that missed a save may still offer them.
pub fn Notebook.place(edit self, stretch: Size, turn: Size, visitor: Person?) {
  spec was_there = (old @visits)[stretch]
  claim @changes_only(old self, stretch)
  claim if visitor is some(person) and @is_crossed_off(stretch, person) {
    @visits == old @visits
  } else {
    @visits[stretch][turn] == visitor
  }

  claim every other, stayer in was_there {
    other == turn
      or @visits[stretch][other] == stayer
      or (visitor is not none and stayer == visitor and @visits[stretch][other] == was_there[turn])
  }

  claim every puzzle: Puzzle {
    if (old self).is_playable(puzzle) and is_offered(puzzle, stretch, turn, visitor) {
      @is_playable(puzzle)
    }
  }

  displaced = @visits[stretch][turn]
  if visitor is some(person) and @is_crossed_off(stretch, person) { return }
  edit visits = @visits[stretch]
  if visitor is not none and visits.find(visitor) is some(was) { visits[was] = displaced }
  visits[turn] = visitor
}

// Takes someone who was seen out of the stretch, or else puts them in its first empty visit. If
// there's none, they replace the last person who's only a guess.
pub fn Notebook.toggle_visitor(edit self, stretch: Size, clue: Clue, person: Person) {
  spec was_there = (old @visits)[stretch]
  claim @changes_only(old self, stretch)

  // Nobody else loses their place, unless they're only a guess and there's no other room.
  claim every turn, visitor in was_there {
    if visitor is some(other) and other != person and @visits[stretch][turn] != other {
      not clue.seen.has(other)
        and not clue.given.has(other)
        and not was_there.has(none)
        and not was_there.has(person)
    }
  }

  claim every puzzle: Puzzle {
    if (old self).is_playable(puzzle) and clue == puzzle.clues[stretch] and clue.seen.has(person) {
      @is_playable(puzzle) and @visits[stretch].has(person) != was_there.has(person)
    }
  }

  visits = @visits[stretch]
  if visits.find(person) is some(turn) { return @place(stretch, turn, none) }
  guess = visits.find_last_where(visitor => {
    visitor is some(other) and not clue.seen.has(other) and not clue.given.has(other)
  })

  prove every puzzle: Puzzle {
    if @is_playable(puzzle) and clue == puzzle.clues[stretch] and clue.seen.has(person) {
      clue.offers(person, puzzle.headcount()) and (visits.has(none) or guess is not none)
    }
  } by {
    prove puzzle.answer.lineups[stretch].has(person)
    if guess is none and not visits.has(none) {
      holds_everyone(visits, puzzle.answer.lineups[stretch])
    }
  }

  if (visits.find(none) else guess) is some(turn) { @place(stretch, turn, person) }
}

// Whether the visit has a menu, with this choice on it.
pub spec fn is_offered(puzzle: Puzzle, stretch: Size, turn: Size, visitor: Person?) -> Bool {
  clue = puzzle.clues[stretch]
  clue.given[turn] is none
    and if visitor is some(person) { clue.offers(person, puzzle.headcount()) }
}

pub spec fn Notebook.changes_only(self, earlier: Notebook, stretch: Size) -> Bool {
  @marks == earlier.marks
    and @crossings == earlier.crossings
    and @visits.size == earlier.visits.size
    and every other, visits in earlier.visits {
      if other == stretch { @visits[other].size == visits.size } else { @visits[other] == visits }
    }
}

// If every visit holds a different one of the real visitors, then they're all there.
proof fn holds_everyone(visits: [Person?], lineup: [Person]) {
  require visits.size == lineup.size and visits.all_distinct(visitor => visitor)
  require every visitor in visits { visitor is some(person) and lineup.has(person) }
  claim every person in lineup { visits.has(person) }

  pigeonhole(visits, visitor => visitor else 0, lineup)
}
