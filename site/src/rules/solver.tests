// Person 0 can bear 18 to 20, and person 1 can bear 23 to 25.
const week: List<Clue> = [
  Clue { before: 21, after: 20, given: [none, none], seen: [0, 1] },
  Clue { before: 28, after: 25, given: [none] },
  Clue { before: 16, after: 18, given: [none] },
  Clue { before: 19, after: 23, given: [1] },
]

test "a later clue unlocks the earlier ones" {
  expect solve(week, 2) == Answer {
    ranges: [Range { low: 18, high: 20 }, Range { low: 23, high: 25 }],
    lineups: [[1, 0], [1], [0], [1]],
  }
}

test "nothing is found if any clue is missing" {
  var fewer = copy week
  _ = fewer.remove(each(0..4))
  expect solve(fewer, 2) is none
}

test "the last visitor can bear the reading, but the first may have been overruled" {
  lead = Lead(Clue { before: 17, after: 22, given: [0, 1] }, 2)
  unknown = [Bounds {}, Bounds {}]
  expect lead.narrow(unknown, Limit { person: 1, end: :low }) == Span { least: 16, most: 22 }
  expect lead.narrow(unknown, Limit { person: 1, end: :high }) == Span { least: 22, most: 28 }
  expect lead.narrow(unknown, Limit { person: 0, end: :high }) == Span { least: 16, most: 28 }
}
