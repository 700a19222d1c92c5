import ./sample { sample_puzzle }

test "turns up and turns down both add to a person's charge" {
  expect charges(sample_puzzle()).map(charge => (charge.person, charge.turns, charge.degrees))
    == [(1, 3, 9), (2, 3, 8), (0, 3, 7)]
}

test "a tie shares the blame" {
  first = Charge { person: 2, turns: 1, degrees: 5 }
  expect culprits([
    first,
    Charge { ..first, person: 0 },
    Charge { person: 1, turns: 4, degrees: 4 },
  ]) == [2, 0]
}
