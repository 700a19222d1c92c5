// The rules of a fair case once more, in a player's terms. Puzzle's own claims use the same
// definitions as its check, so a slip in one of those would go unnoticed there. These use none of
// them, and have to be kept apart from them.
import ./clues { Answer, Clue }
import ./dial { Degrees, End, Limit, Lineup, Person, Range, dial_after }
import ./puzzle { Puzzle }

// Where the dial stands after the first `passed` visits of a stretch.
pub spec fn dial_at(ranges: [Range], lineup: [Person], start: Degrees, passed: Size) -> Degrees {
  require passed <= lineup.size and lineup.all(person => person < ranges.size)

  if passed == 0 { return start }
  found = dial_at(ranges, lineup, start, passed - 1)
  range = ranges[lineup[passed - 1]]
  max(range.low, min(found, range.high))
}

// The code follows the dial from the front, and gets the same.
proof fn dial_agrees(ranges: [Range], lineup: [Person], start: Degrees, passed: Size) {
  require passed <= lineup.size and lineup.all(person => person < ranges.size)
  claim dial_after(ranges, lineup[..passed], start) == dial_at(ranges, lineup, start, passed)

  if passed > 0 {
    dial_agrees(ranges, lineup, start, passed - 1)
    one_more_visit(ranges, lineup[..passed], start)
  }
}

proof fn one_more_visit(ranges: [Range], lineup: [Person], start: Degrees) {
  require lineup.size > 0 and lineup.all(person => person < ranges.size)
  claim dial_after(ranges, lineup, start)
    == ranges[lineup[lineup.size - 1]].adjust(dial_after(ranges, lineup[..lineup.size - 1], start))

  if lineup.size > 1 {
    one_more_visit(ranges, lineup[1..], ranges[lineup[0]].adjust(start))
  }
}

// Whether these people, in this order, agree with all that the player is told of a stretch.
pub spec fn could_have_happened(clue: Clue, ranges: [Range], lineup: [Person]) -> Bool {
  lineup.size == clue.given.size
    and lineup.all(person => person < ranges.size)
    and lineup.all_distinct(person => person)
    and (every turn, person in lineup { clue.given[turn] is none or clue.given[turn] == person })
    and (every witnessed in clue.seen {
      any person in lineup { person == witnessed }
    })
    and dial_at(ranges, lineup, clue.before, lineup.size) == clue.after
}

pub proof fn fitting_is_agreeing(clue: Clue, ranges: [Range], lineup: [Person]) {
  claim clue.fits(ranges, lineup) == could_have_happened(clue, ranges, lineup)

  if lineup.all(person => person < ranges.size) {
    dial_agrees(ranges, lineup, clue.before, lineup.size)
  }
}

// Rule 5: a week agrees with all the clues if it's the case's answer, and only then.
pub proof fn has_one_answer(puzzle: Puzzle, week: Answer) {
  require week.ranges.size == puzzle.headcount() and week.lineups.size == puzzle.clues.size
  claim (week == puzzle.answer) == every stretch, clue in puzzle.clues {
    could_have_happened(clue, week.ranges, week.lineups[stretch])
  }

  prove every stretch, clue in puzzle.clues {
    clue.fits(week.ranges, week.lineups[stretch])
      == could_have_happened(clue, week.ranges, week.lineups[stretch])
  } by {
    fitting_is_agreeing(clue, week.ranges, week.lineups[stretch])
  }
}

// "2 unseen" means that two of the real visitors are neither given nor on the witnesses' list.
pub proof fn counts_the_unseen(puzzle: Puzzle, stretch: Size) {
  require stretch < puzzle.clues.size

  spec clue = puzzle.clues[stretch]
  claim clue.unseen() == puzzle.answer.lineups[stretch].count(
    person => not clue.given.has(person) and not clue.seen.has(person)
  )

  // Each real visitor is given, or is on the visits' menus.
  claim every person in puzzle.answer.lineups[stretch] {
    clue.given.has(person) or clue.offers(person, puzzle.headcount())
  }
}

// The visitor finds the dial beyond this end of their range and turns it to that end, where it
// stays after each later visit, and is read.
spec fn is_evidence(clue: Clue, ranges: [Range], lineup: [Person], turn: Size, end: End) -> Bool {
  found = dial_at(ranges, lineup, clue.before, turn)
  range = ranges[lineup[turn]]
  is_turned = match end {
    :low => found < range.low and clue.after == range.low
    :high => found > range.high and clue.after == range.high
  }

  is_turned and every passed in turn + 1..=lineup.size {
    dial_at(ranges, lineup, clue.before, passed) == clue.after
  }
}

// Rule 3.
pub proof fn every_limit_leaves_evidence(puzzle: Puzzle, person: Person, end: End) {
  require person < puzzle.headcount()
  claim any stretch, lineup in puzzle.answer.lineups {
    any turn, visitor in lineup {
      visitor == person
        and is_evidence(puzzle.clues[stretch], puzzle.answer.ranges, lineup, turn, end)
    }
  }

  limit = Limit { person, end }
  ranges = puzzle.answer.ranges
  prove every stretch, lineup in puzzle.answer.lineups {
    if dial.shows_limit(ranges, lineup, puzzle.clues[stretch].before, limit) {
      any turn, visitor in lineup {
        visitor == person and is_evidence(puzzle.clues[stretch], ranges, lineup, turn, end)
      }
    }
  } by {
    showing_is_evidence(puzzle.clues[stretch], ranges, lineup, limit)
  }
}

proof fn showing_is_evidence(clue: Clue, ranges: [Range], lineup: [Person], limit: Limit) {
  require clue.fits(ranges, lineup) and dial.shows_limit(ranges, lineup, clue.before, limit)
  claim any turn, visitor in lineup {
    visitor == limit.person and is_evidence(clue, ranges, lineup, turn, limit.end)
  }

  turn = lineup.find(limit.person) else return
  dial_agrees(ranges, lineup, clue.before, turn)
  prove every passed in turn + 1..=lineup.size {
    dial_at(ranges, lineup, clue.before, passed) == ranges[limit.person].at(limit.end)
  }
}

// Rule 4: if the same people in another order would leave the same reading, each visit that differs
// is given.
pub proof fn idle_visits_are_given(puzzle: Puzzle, stretch: Size, order: Lineup) {
  require stretch < puzzle.clues.size and is_permutation(order, puzzle.answer.lineups[stretch])
  require dial_at(puzzle.answer.ranges, order, puzzle.clues[stretch].before, order.size)
    == puzzle.clues[stretch].after
  claim every turn, person in puzzle.answer.lineups[stretch] {
    order[turn] == person or puzzle.clues[stretch].given[turn] == person
  }

  (clue, ranges, lineup) =
    (puzzle.clues[stretch], puzzle.answer.ranges, puzzle.answer.lineups[stretch])
  fitting_is_agreeing(clue, ranges, lineup)
  permutation_distinct(order, lineup, person => person)
  permutation_has_same_items(order, lineup)
  dial_agrees(ranges, order, clue.before, order.size)
  prove clues.is_lookalike(ranges, lineup, clue.before, order)
}
