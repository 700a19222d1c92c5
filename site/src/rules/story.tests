import ./level { CaseId }
import ./sample { sample_puzzle }
import ./setter { set_case }

test "turns up and turns down both add to a person's charge" {
  expect charges(sample_puzzle()).map(charge => (charge.person, charge.turns, charge.degrees))
    == [(1, 3, 9), (2, 3, 8), (0, 3, 7)]
}

test "a tie shares the blame" {
  first = Charge { person: 2, turns: 1, degrees: 5 }
  expect culprits([
    first,
    Charge { ..first, person: 0 },
    Charge { person: 1, turns: 4, degrees: 4 },
  ]) == [2, 0]
}

test "the replay passes through every reading, and the charges add up its turns" (id: CaseId) {
  set_time_limit(120s)
  puzzle = set_case(id)
  week = visits(puzzle)
  var turns = List.filled(puzzle.headcount(), 0), degrees = List.filled(puzzle.headcount(), 0)
  var at = 0
  for stretch, clue in puzzle.clues {
    var found = clue.before
    for person in puzzle.answer.lineups[stretch] {
      range = puzzle.answer.ranges[person]
      left = found.clamp(range.low, range.high)
      expect week[at] == Visit { stretch, person, found, left }
      if left != found { turns[person] += 1 }
      degrees[person] += max(left, found) - min(left, found)
      found = left
      at += 1
    }

    expect found == clue.after
  }

  expect week.size == at
  expect charges(puzzle).sorted_by(charge => charge.person)
    == List.filled_by(turns.size, person => Charge {
      person,
      turns: turns[person],
      degrees: degrees[person],
    })
}
