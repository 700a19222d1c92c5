// A small case that was worked out by hand, for other tests to share.
import ./clues { Answer, Clue }
import ./dial { Degrees, End, Limit, Person, Range }
import ./notebook { Mark, Relation }
import ./puzzle { Puzzle }

pub const sample_clues: List<Clue> = [
  Clue { before: 21, after: 20, given: [none, none], seen: [0, 1] },
  Clue { before: 28, after: 25, given: [none] },
  Clue { before: 16, after: 18, given: [none] },
  Clue { before: 19, after: 23, given: [1] },
  Clue { before: 16, after: 19, given: [0, 2] },
  Clue { before: 27, after: 22, given: [2] },
  Clue { before: 17, after: 19, given: [2] },
]

pub const sample_answer = Answer {
  ranges: [Range { low: 18, high: 20 }, Range { low: 23, high: 25 }, Range { low: 19, high: 22 }],
  lineups: [[1, 0], [1], [0], [1], [0, 2], [2], [2]],
}

pub fn sample_puzzle() -> Puzzle {
  Puzzle.checked(sample_clues, sample_answer) else panic("the sample isn't fair")
}

pub fn mark(person: Person, end: End, relation: Relation, degrees: Degrees) -> Mark {
  Mark { limit: Limit { person, end }, relation, degrees }
}
