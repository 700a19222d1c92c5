// The next thing that a player could work out from their own notes.
import ./bounds { Bounds }
import ./dial { Limit, Lineup, Person, all_limits }
import ./notebook { Mark, Notebook }
import ./puzzle { Puzzle }
import ./solver { Lead }

pub type Hint =
  | wrong_mark(Mark)
  | wrong_visit(stretch: Size, turn: Size, person: Person)
  | limit(stretch: Size, mark: Mark)
  | order(stretch: Size, lineup: Lineup)

// Mistakes come first, since nothing can be deduced from them. Returns none for a solved case.
pub fn next_hint(puzzle: Puzzle, notes: Notebook) -> Hint? {
  mistake(puzzle, notes) else easiest_deduction(puzzle, notes)
}

fn mistake(puzzle: Puzzle, notes: Notebook) -> Hint? {
  for mark in notes.marks {
    truth = puzzle.answer.ranges[mark.limit.person].at(mark.limit.end)
    if not mark.span().has(truth) { return :wrong_mark(mark) }
  }

  for stretch, lineup in puzzle.answer.lineups {
    for turn, visitor in notes.visits[stretch] {
      if visitor is some(person) and person != lineup[turn] {
        return :wrong_visit(stretch, turn, person)
      }
    }
  }

  none
}

// What settles something beats what only narrows it, and then fewer lineups are easier than more.
fn easiest_deduction(puzzle: Puzzle, notes: Notebook) -> Hint? {
  known = notes.known(puzzle.headcount())
  var found = List<((Bool, Size), Hint)>()
  for stretch, clue in puzzle.clues {
    lead = Lead(clue, known.size)
    lineups = lead.candidates(known)
    if lineups.size == 1 and notes.visits[stretch].has(none) {
      found.push(((false, 1), :order(stretch, lineups[0])))
    }

    for mark in all_limits(known.size).filter_map(limit => new_mark(lead, known, limit)) {
      found.push(((mark.relation != :exactly, lineups.size), :limit(stretch, mark)))
    }
  }

  (_, easiest) = try found.min_by(((effort, _)) => effort)
  easiest
}

fn new_mark(lead: Lead, known: [Bounds], limit: Limit) -> Mark? {
  was = known[limit.person].span(limit.end)
  now = lead.narrow(known, limit)
  if now == was { return none }
  if now.exact() is some(degrees) { return Mark { limit, relation: :exactly, degrees } }
  if now.least > was.least {
    return Mark { limit, relation: :at_least, degrees: now.least }
  }

  Mark { limit, relation: :at_most, degrees: now.most }
}

pub fn Hint.stretch(self) -> Size? {
  match self {
    :wrong_mark(_) => none
    :wrong_visit(stretch, _, _) | :limit(stretch, _) | :order(stretch, _) => stretch
  }
}

pub fn Hint.apply(self, edit notes: Notebook) {
  match self {
    :wrong_mark(mark) => notes.erase(mark)
    :wrong_visit(stretch, turn, _) => notes.place(stretch, turn, none)
    :limit(_, mark) => notes.write(mark)
    :order(stretch, lineup) => for turn, person in lineup { notes.place(stretch, turn, person) }
  }
}
