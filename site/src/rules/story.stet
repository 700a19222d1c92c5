// What really happened, for telling once the case is closed.
import ./dial { Degrees, Person }
import ./puzzle { Puzzle }

pub data Visit { stretch: Size, person: Person, found: Degrees, left: Degrees }

pub fn visits(puzzle: Puzzle) -> List<Visit> {
  var week = List<Visit>()
  for stretch, lineup in puzzle.answer.lineups {
    var found = puzzle.clues[stretch].before
    for person in lineup {
      left = puzzle.answer.ranges[person].adjust(found)
      week.push(Visit { stretch, person, found, left })
      found = left
    }
  }

  week
}

// How often someone turned the dial, and how far in all.
pub data Charge { key person: Person, turns: Size, degrees: Int }

// Whoever turned the dial farthest comes first.
pub fn charges(puzzle: Puzzle) -> List<Charge> {
  claim result.size == puzzle.answer.ranges.size
  claim every person in 0..result.size {
    any charge in result { charge.person == person }
  }

  claim every place, charge in result {
    result[..place].all(above => above.degrees >= charge.degrees)
  }

  week = visits(puzzle)
  everyone = List.filled_by(puzzle.headcount(), person => {
    turns = week.filter(visit => visit.person == person and visit.left != visit.found)
    Charge {
      person,
      turns: turns.size,
      degrees: turns.sum(visit => (visit.left - visit.found).abs()),
    }
  })

  everyone.sorted_by(charge => -charge.degrees)
}

// Those who tie for turning it farthest share the blame.
pub fn culprits(ranked: [Charge]) -> List<Person> {
  claim if ranked.all(charge => charge.degrees <= ranked[0].degrees) {
    every person: Person {
      result.has(person) == any charge in ranked {
        charge.person == person and ranked.all(other => other.degrees <= charge.degrees)
      }
    }
  }

  ranked.filter(charge => charge.degrees == ranked[0].degrees).map(charge => charge.person)
}
