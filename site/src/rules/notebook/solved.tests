import ../sample { sample_answer, sample_puzzle }

test "a case is solved only when every limit and every visit is right" {
  puzzle = sample_puzzle()
  var notes = Notebook.blank(puzzle)
  for person, range in sample_answer.ranges {
    notes.write(sample.mark(person, :low, :exactly, range.low))
    notes.write(sample.mark(person, :high, :exactly, range.high))
  }

  expect not notes.solves(puzzle)
  for stretch, lineup in sample_answer.lineups {
    for turn, person in lineup { notes.place(stretch, turn, person) }
  }

  expect notes.solves(puzzle)
  notes.write(sample.mark(2, :high, :exactly, 23))
  expect not notes.solves(puzzle)
}

test "a limit that's hemmed in from both sides counts, but one wrong visit keeps the case open" {
  puzzle = sample_puzzle()
  var notes = Notebook.blank(puzzle)
  for person, range in sample_answer.ranges {
    for relation in [Relation.at_least, :at_most] {
      notes.write(sample.mark(person, :low, relation, range.low))
      notes.write(sample.mark(person, :high, relation, range.high))
    }
  }

  for (stretch, turn, person) in [(0, 0, 0), (0, 1, 1), (1, 0, 1), (2, 0, 0)] {
    notes.place(stretch, turn, person)
  }

  expect not notes.solves(puzzle)
  notes.place(0, 0, 1)
  expect notes.solves(puzzle)
}
