// What marks mean, and which notes a player could have written. The moves and the check in
// checking.stet are proved against these, so they have to be kept apart from that code.
part of notebook

// What every player's notes are like. Notes that aren't so are ignored when they're read back, so
// each move claims to keep this.
pub spec fn Notebook.is_playable(self, puzzle: Puzzle) -> Bool {
  could_all_be_true(@marks, puzzle.headcount())
    and @visits.size == puzzle.clues.size
    and every stretch, clue in puzzle.clues { respects(@visits[stretch], clue, puzzle.headcount()) }
    and @crossings.all_distinct(crossing => crossing)
    and every crossing in @crossings { @could_have_made(crossing, puzzle) }
}

spec fn could_all_be_true(marks: [Mark], headcount: Size) -> Bool {
  marks.all(mark => mark.limit.person < headcount) and every person in 0..headcount {
    any range: Range { leave_open(marks, person, range) }
  }
}

// Whether all the marks on this person would be true if this were their range.
pub spec fn leave_open(marks: [Mark], person: Int, range: Range) -> Bool {
  every mark in marks { mark.limit.person != person or mark.is_true_of(range) }
}

pub spec fn Mark.is_true_of(self, range: Range) -> Bool {
  @holds_at(if @limit.end == :low { range.low } else { range.high })
}

// Whether the mark would be true if its limit had this value.
pub spec fn Mark.holds_at(self, value: Degrees) -> Bool {
  match @relation {
    :exactly => value == @degrees
    :at_least => value >= @degrees
    :at_most => value <= @degrees
  }
}

// The given visits are as they were given, the others hold only people who are on offer, and nobody
// is there twice.
spec fn respects(visits: [Person?], clue: Clue, headcount: Size) -> Bool {
  visits.size == clue.given.size
    and (every turn, given in clue.given { given is none or visits[turn] == given })
    and every turn, visitor in visits {
      if visitor is some(person) {
        (clue.given[turn] == person or clue.offers(person, headcount))
          and every other in 0..visits.size { other == turn or visits[other] != person }
      }
    }
}

// The person is on their stretch's list and in none of its visits, and enough of that list are
// left.
spec fn Notebook.could_have_made(self, crossing: Crossing, puzzle: Puzzle) -> Bool {
  stretch = crossing.stretch
  clue = puzzle.clues.get(stretch) else return false
  listed = clue.unaccounted(puzzle.headcount())
  listed.has(crossing.person)
    and not @visits[stretch].has(crossing.person)
    and listed.count(person => not @crossings.has(Crossing { stretch, person })) >= clue.unseen()
}
