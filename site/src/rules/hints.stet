// The next thing that a player could work out from their own notes.
import ./bounds { Bounds }
import ./clues { Clue }
import ./dial { Limit, Lineup, Person, Range, all_limits }
import ./notebook { Mark, Notebook, leave_open }
import ./puzzle { Puzzle }
import ./solver { Lead }
import ./working { Working }

// Something in the player's notes that isn't so.
pub type Mistake =
  | wrong_mark(Mark)
  | wrong_visit(stretch: Size, turn: Size, person: Person)
  | wrong_crossing(stretch: Size, person: Person)

pub type Hint =
  | mistake(Mistake)
  | limit(stretch: Size, mark: Mark)
  | order(stretch: Size, lineup: Lineup)

// Mistakes come first, since nothing can be deduced from them. Returns none for a solved case.
pub fn next_hint(puzzle: Puzzle, notes: Notebook) -> Hint? {
  claim if notes.is_playable(puzzle) { (result is some(:mistake(_))) == has_mistake(puzzle, notes) }

  claim if notes.is_playable(puzzle) and result is some(hint) {
    hint.is_true(puzzle, notes) and hint.follows(puzzle, notes)
  }

  if first_mistake(puzzle, notes) is some(mistake) { return :mistake(mistake) }
  easiest_deduction(puzzle, notes)
}

spec fn has_mistake(puzzle: Puzzle, notes: Notebook) -> Bool {
  (any mark in notes.marks { not mark.is_true_of(puzzle.answer.ranges[mark.limit.person]) })
    or (any crossing in notes.crossings {
      puzzle.answer.lineups[crossing.stretch].has(crossing.person)
    })
    or any stretch, lineup in puzzle.answer.lineups {
      any turn, visitor in notes.visits[stretch] { visitor is not none and visitor != lineup[turn] }
    }
}

spec fn Mistake.is_made(self, puzzle: Puzzle, notes: Notebook) -> Bool {
  truth = puzzle.answer
  match self {
    :wrong_mark(mark) =>
      notes.marks.has(mark) and not mark.is_true_of(truth.ranges[mark.limit.person])
    :wrong_visit(stretch, turn, person) => stretch < truth.lineups.size
      and turn < truth.lineups[stretch].size
      and notes.visits[stretch][turn] == person
      and truth.lineups[stretch][turn] != person
    :wrong_crossing(stretch, person) => stretch < truth.lineups.size
      and notes.is_crossed_off(stretch, person)
      and truth.lineups[stretch].has(person)
  }
}

spec fn Hint.is_true(self, puzzle: Puzzle, notes: Notebook) -> Bool {
  truth = puzzle.answer
  match self {
    :mistake(mistake) => mistake.is_made(puzzle, notes)
    :limit(_, mark) =>
      mark.limit.person < truth.ranges.size and mark.is_true_of(truth.ranges[mark.limit.person])
    :order(stretch, lineup) => truth.lineups.get(stretch) == lineup
      and every person in lineup { not notes.is_crossed_off(stretch, person) }
  }
}

// A deduction gives nothing away: it holds however its one stretch and the player's marks could be
// explained.
spec fn Hint.follows(self, puzzle: Puzzle, notes: Notebook) -> Bool {
  every ranges: List<Range> {
    every order: Lineup {
      if ranges.size == puzzle.headcount()
          and every person, range in ranges { leave_open(notes.marks, person, range) } {
        match self {
          :mistake(_) => true
          :limit(stretch, mark) => if puzzle.clues[stretch].fits(ranges, order) {
            mark.is_true_of(ranges[mark.limit.person])
          }
          :order(stretch, lineup) => if puzzle.clues[stretch].fits(ranges, order) {
            order == lineup
          }
        }
      }
    }
  }
}

fn first_mistake(puzzle: Puzzle, notes: Notebook) -> Mistake? {
  claim if notes.is_playable(puzzle) { (result is not none) == has_mistake(puzzle, notes) }
  claim if notes.is_playable(puzzle) and result is some(mistake) { mistake.is_made(puzzle, notes) }

  for mark in notes.marks {
    truth = puzzle.answer.ranges[mark.limit.person].at(mark.limit.end)
    if not mark.span().has(truth) { return :wrong_mark(mark) }
  }

  for stretch, lineup in puzzle.answer.lineups {
    for turn, visitor in notes.visits[stretch] {
      if visitor is some(person) and person != lineup[turn] {
        return :wrong_visit(stretch, turn, person)
      }
    }
  }

  for crossing in notes.crossings {
    if puzzle.answer.lineups[crossing.stretch].has(crossing.person) {
      return :wrong_crossing(crossing.stretch, crossing.person)
    }
  }

  none
}

// What settles something beats what only narrows it, and then fewer lineups are easier than more.
fn easiest_deduction(puzzle: Puzzle, notes: Notebook) -> Hint? {
  claim if result is some(hint) { hint.is_deduced(puzzle, notes) }

  known = notes.known(puzzle.headcount())
  var found = List<((Bool, Size), Hint)>()
  for stretch, clue in puzzle.clues {
    invariant every (_, hint) in found { hint.is_deduced(puzzle, notes) }

    lead = Lead(clue, known.size)
    lineups = lead.candidates(known)
    if lineups.size == 1 and notes.visits[stretch].has(none) {
      found.push(((false, 1), :order(stretch, lineups[0])))
    }

    for mark in all_limits(known.size).filter_map(limit => new_mark(lead, known, limit)) {
      found.push(((mark.relation != :exactly, lineups.size), :limit(stretch, mark)))
    }
  }

  (_, easiest) = try found.min_by(((effort, _)) => effort)
  easiest
}

spec fn Hint.is_deduced(self, puzzle: Puzzle, notes: Notebook) -> Bool {
  @follows(puzzle, notes) and match self {
    :mistake(_) => false
    :limit(stretch, mark) => stretch < puzzle.clues.size and mark.limit.person < puzzle.headcount()
    :order(stretch, _) => stretch < puzzle.clues.size
  }
}

fn new_mark(lead: Lead, known: [Bounds], limit: Limit) -> Mark? {
  claim if result is some(mark) {
    mark.limit == limit and lead.keeps(known, limit, mark.span())
  }

  was = known[limit.person].span(limit.end)
  now = lead.narrow(known, limit)
  if now == was { return none }
  if now.exact() is some(degrees) { return Mark { limit, relation: :exactly, degrees } }
  if now.least > was.least {
    return Mark { limit, relation: :at_least, degrees: now.least }
  }

  Mark { limit, relation: :at_most, degrees: now.most }
}

pub fn Hint.stretch(self) -> Size? {
  match self {
    :mistake(:wrong_mark(_)) => none
    :mistake(:wrong_visit(stretch, _, _) | :wrong_crossing(stretch, _)) => stretch
    :limit(stretch, _) | :order(stretch, _) => stretch
  }
}

// Returns none for a hint about a mistake.
pub fn Hint.working(self, clues: [Clue], known: [Bounds]) -> Working? {
  match self {
    :mistake(_) => none
    :limit(stretch, mark) => Working(clues[stretch], known, mark.limit)
    :order(stretch, _) => Working(clues[stretch], known, none)
  }
}

spec fn Hint.is_taken(self, notes: Notebook) -> Bool {
  match self {
    :mistake(:wrong_mark(mark)) => not notes.marks.has(mark)
    :mistake(:wrong_visit(stretch, turn, _)) => notes.visits[stretch][turn] is none
    :mistake(:wrong_crossing(stretch, person)) => not notes.is_crossed_off(stretch, person)
    :limit(_, mark) => notes.marks.has(mark)
    :order(stretch, lineup) => every turn, person in lineup {
      notes.visits[stretch][turn] == person
    }
  }
}

pub fn Hint.apply(self, edit notes: Notebook) {
  claim every puzzle: Puzzle {
    if (old notes).is_playable(puzzle) and @is_true(puzzle, old notes) { notes.is_playable(puzzle) }
  }

  // The notes end up saying what the hint said, and notes with no mistake still have none.
  claim every puzzle: Puzzle {
    if (old notes).is_playable(puzzle) and @is_true(puzzle, old notes) {
      @is_taken(notes) and (has_mistake(puzzle, old notes) or not has_mistake(puzzle, notes))
    }
  }

  match self {
    :mistake(:wrong_mark(mark)) => notes.erase(mark)
    :mistake(:wrong_visit(stretch, turn, _)) => notes.place(stretch, turn, none)
    :mistake(:wrong_crossing(stretch, person)) => notes.bring_back(stretch, person)
    :limit(_, mark) => notes.write(mark)
    :order(stretch, lineup) => for turn, person in lineup {
      invariant notes.changes_only(old notes, stretch)
      invariant if lineup.all_distinct(visitor => visitor)
          and every visitor in lineup { not notes.is_crossed_off(stretch, visitor) } {
        every earlier in 0..turn { notes.visits[stretch][earlier] == lineup[earlier] }
      }

      notes.place(stretch, turn, person)
    }
  }
}
