const office: List<Range> = [
  Range { low: 17, high: 19 },
  Range { low: 19, high: 22 },
  Range { low: 24, high: 27 },
]

test "the people who were seen may have come in any order" {
  clue = Clue { before: 16, after: 22, given: [none, none], seen: [1, 2] }
  expect clue.lineups(3) == [[1, 2], [2, 1]]
}

test "an unseen visitor may be anyone else, and a given one stays in place" {
  clue = Clue { before: 16, after: 22, given: [none, 3, none], seen: [1] }
  expect clue.lineups(4) == [[0, 3, 1], [1, 3, 0], [1, 3, 2], [2, 3, 1]]
}

test "an answer has to agree with both the witnesses and the readings" {
  clues = [Clue { before: 16, after: 19, given: [none, none], seen: [2] }]
  expect Answer { ranges: office, lineups: [[2, 0]] }.explains(clues)
  expect not Answer { ranges: office, lineups: [[0, 2]] }.explains(clues)
  expect not Answer { ranges: office, lineups: [[1, 0]] }.explains(clues)
  expect not Answer { ranges: office, lineups: [[2, 7]] }.explains(clues)
  expect not Answer { ranges: office, lineups: [] }.explains(clues)
}

test "the order of two people matters only if their ranges don't meet" {
  expect lookalikes(office, [0, 1], 28) == [[0, 1], [1, 0]]
  expect lookalikes(office, [0, 2], 28) == [[0, 2]]
}

test "a last visitor who overrules both others hides their order" {
  expect lookalikes(office, [1, 0, 2], 16) == [[0, 1, 2], [1, 0, 2]]
}
