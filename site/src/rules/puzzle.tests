import ./sample { sample_answer, sample_clues }

test "a fair case is accepted" {
  expect Puzzle.checked(sample_clues, sample_answer) is not none
}

test "a false reading is refused" {
  var clues = copy sample_clues
  clues[1].after = 26
  expect Puzzle.checked(clues, sample_answer) is none
}

test "a case with a second answer is refused" {
  var clues = copy sample_clues
  for stretch in [3, 5, 6] { clues[stretch].given = [none] }
  expect Puzzle.checked(clues, sample_answer) is none
}

test "a visit whose order makes no difference has to be given, even if it could be deduced" {
  var clues = copy sample_clues
  clues[4] = Clue { ..clues[4], given: [0, none], seen: [2] }
  expect solver.solve(clues, 3) == sample_answer
  expect Puzzle.checked(clues, sample_answer) is none
}

test "a limit that no reading shows is refused, even if it could be deduced" {
  clues: List<Clue> = [
    Clue { before: 16, after: 20, given: [0] },
    Clue { before: 28, after: 28, given: [0] },
  ]
  answer = Answer { ranges: [Range { low: 20, high: 28 }], lineups: [[0], [0]] }
  expect solver.solve(clues, 1) == answer
  expect Puzzle.checked(clues, answer) is none
}

// Either list would count someone twice, and so hide that a visitor went unseen.
test "a witness who repeats a name, or names a given visitor, is refused" {
  var clues = copy sample_clues
  clues[0] =
    each(Clue { ..clues[0], seen: [1, 1] }, Clue { ..clues[0], given: [1, none], seen: [1] })
  expect solver.solve(clues, 3) == sample_answer
  expect Puzzle.checked(clues, sample_answer) is none
}
