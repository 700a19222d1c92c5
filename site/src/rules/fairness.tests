// The proofs say that a case gives enough. These say that it gives no more, on any case number.
import ./level { CaseId }
import ./setter { set_case }

fn orders_of(people: List<Person>) -> List<Lineup> {
  if people.is_empty() { return [[]] }
  people.flat_map(first => {
    orders_of(people.filter(other => other != first)).map(rest => [first] + rest)
  })
}

fn reading_after(ranges: [Range], order: [Person], start: Int) -> Int {
  var dial_now = start
  for person in order {
    dial_now = dial_now.clamp(ranges[person].low, ranges[person].high)
  }

  dial_now
}

test "a visit is given only if it's idle, or if it leaves no order to work out" (id: CaseId) {
  set_time_limit(120s)
  puzzle = set_case(id)
  for stretch, clue in puzzle.clues {
    lineup = puzzle.answer.lineups[stretch]
    alike = orders_of(lineup).filter(order => {
      reading_after(puzzle.answer.ranges, order, clue.before) == clue.after
    })

    is_idle = List.filled_by(lineup.size, turn => alike.any(order => order[turn] != lineup[turn]))
    if is_idle.count(idle => not idle) > 1 {
      expect clue.given.map(visitor => visitor is not none) == is_idle
    } else if lineup.size > 1 {
      expect not clue.given.has(none)
    }
  }
}
