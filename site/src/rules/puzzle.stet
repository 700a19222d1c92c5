// The rules that make a case fair. The page can only show a Puzzle, and only this file makes one.
import ./clues { Answer, Clue, is_lookalike, lookalikes }
import ./dial { Limit, Lineup, Range, all_limits, shows_limit }
import ./solver

pub type Puzzle { pub readonly clues: List<Clue>, pub readonly answer: Answer }
  // The readings and the witnesses tell the truth.
  claim @answer.explains(@clues)
  // So does the count of unseen visitors, and each real visitor is one that the player can choose.
  claim every stretch, clue in @clues {
    counts_everyone_once(clue, @answer.lineups[stretch], @answer.ranges.size)
  }
  // A player who explains every clue can't be wrong.
  claim every other: Answer {
    if other.ranges.size == @answer.ranges.size and other.explains(@clues) { other == @answer }
  }
  // Every limit leaves evidence.
  claim every limit: Limit {
    if limit.person < @answer.ranges.size { leaves_evidence(@clues, @answer, limit) }
  }
  // If another order would leave the same reading, every visit that it changes is given.
  claim every stretch, clue in @clues {
    gives_idle_visits(clue, @answer.ranges, @answer.lineups[stretch])
  }

// Returns none if the clues and the answer would break a rule.
pub fn Puzzle.checked(clues: List<Clue>, answer: Answer) -> Puzzle? {
  headcount = answer.ranges.size
  if not answer.explains(clues) { return none }
  if not all_limits(headcount).all(limit => leaves_evidence(clues, answer, limit)) { return none }
  for stretch, clue in clues {
    if not counts_everyone_once(clue, answer.lineups[stretch], headcount) { return none }
    if not gives_enough(clue, answer.ranges, answer.lineups[stretch]) { return none }
  }

  if solver.solve(clues, headcount) is none { return none }
  Puzzle { clues, answer }
}

pub fn Puzzle.headcount(self) -> Size { @answer.ranges.size }

fn counts_everyone_once(clue: Clue, lineup: Lineup, headcount: Size) -> Bool {
  choices = clue.choices(headcount)
  clue.seen.all(person => not clue.given.has(person))
    and clue.unseen()
      == lineup.count(person => not clue.given.has(person) and not clue.seen.has(person))
    and lineup.all(person => clue.given.has(person) or choices.has(person))
}

fn leaves_evidence(clues: [Clue], answer: Answer, limit: Limit) -> Bool {
  any stretch, clue in clues {
    shows_limit(answer.ranges, answer.lineups[stretch], clue.before, limit)
  }
}

spec fn gives_idle_visits(clue: Clue, ranges: [Range], lineup: Lineup) -> Bool {
  every order: Lineup {
    if is_lookalike(ranges, lineup, clue.before, order) { gives_differences(clue, lineup, order) }
  }
}

fn gives_enough(clue: Clue, ranges: [Range], lineup: Lineup) -> Bool {
  claim if result { gives_idle_visits(clue, ranges, lineup) }

  lookalikes(ranges, lineup, clue.before).all(order => gives_differences(clue, lineup, order))
}

fn gives_differences(clue: Clue, lineup: Lineup, order: Lineup) -> Bool {
  every turn, person in lineup {
    order.get(turn) == person or (turn < clue.given.size and clue.given[turn] == person)
  }
}
