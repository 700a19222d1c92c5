// When notes solve their case.
part of notebook

// A case is solved once every visit is right, and the marks leave each person just their real
// range.
pub fn Notebook.solves(self, puzzle: Puzzle) -> Bool {
  claim if @is_playable(puzzle) {
    result == (@has_right_ranges(puzzle.answer) and @has_right_visits(puzzle.answer))
  }

  @answer(puzzle.headcount()) == puzzle.answer
}

// Returns none while anything is left to fill in.
fn Notebook.answer(self, headcount: Size) -> Answer? {
  known = @known(headcount)
  if not known.all(bounds => bounds.is_exact()) { return none }
  if @visits.any(visits => visits.has(none)) { return none }
  Answer {
    ranges: known.map(bounds => bounds.coldest),
    lineups: @visits.map(visits => visits.filter_map(visitor => visitor)),
  }
}

pub spec fn Notebook.has_right_ranges(self, truth: Answer) -> Bool {
  every person, real in truth.ranges {
    every range: Range { leave_open(@marks, person, range) == (range == real) }
  }
}

pub spec fn Notebook.has_right_visits(self, truth: Answer) -> Bool {
  every stretch, lineup in truth.lineups {
    every turn, person in lineup { @visits[stretch][turn] == person }
  }
}
