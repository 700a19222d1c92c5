import ./dial { Range, all_limits }
import ./level { CaseId }
import ./notebook { Mark }
import ./sample { players_notes }
import ./setter { set_case }

fn between(least: Degrees, most: Degrees) -> Span { Span { least, most } }

// The first person bears 22° to 24°, and the last one's lowest is 19°.
const notes: List<Bounds> = [
  Bounds {}.within(:low, Span.only(22)).within(:high, Span.only(24)),
  Bounds {},
  Bounds {}.within(:low, Span.only(19)),
]

test "orders that fail on the same last visitor share a line" {
  clue = Clue { before: 17, after: 25, given: [none, none], seen: [0] }
  working = Working(clue, notes, Limit { person: 1, end: :low })
  expect working.orders == 4
  expect working.fits
    == [Fit { order: [0, 1], leaves: [Span.only(22), Span.only(25)], values: Span.only(25) }]
  expect working.dead_ends == [DeadEnd { person: 0, orders: 2, maybe_bearable: between(22, 24) }]
  expect working.misses == [Miss { order: [0, 2], leaves: [Span.only(22), between(19, 22)] }]
}

test "a given visit stays in place, and one order alone shares no line" {
  clue = Clue { before: 17, after: 25, given: [1, none] }
  working = Working(clue, notes, none)
  expect working.orders == 2 and working.dead_ends.is_empty()
  expect working.fits
    == [Fit { order: [1, 2], leaves: [between(25, 28), Span.only(25)], values: none }]
  expect working.misses == [Miss { order: [1, 0], leaves: [between(16, 28), between(22, 24)] }]
}

// The rest is a slow model, written from the rules in README.md. It tries every range that the
// marks allow, and has to be kept apart from the code's spans and bounds.

fn ranges_allowed(marks: [Mark], person: Person) -> List<Range> {
  var found = List<Range>()
  for low in 16..=28 {
    for high in low..=28 {
      is_allowed = marks.filter(mark => mark.limit.person == person).all(mark => {
        value = if mark.limit.end == :low { low } else { high }
        match mark.relation {
          :exactly => value == mark.degrees
          :at_least => value >= mark.degrees
          :at_most => value <= mark.degrees
        }
      })

      if is_allowed { found.push(Range { low, high }) }
    }
  }

  found
}

fn orders_allowed(clue: Clue, headcount: Size) -> List<Lineup> {
  var orders: List<Lineup> = [[]]
  for given in clue.given {
    var longer = List<Lineup>()
    for start in orders {
      for next in 0..headcount {
        if not start.has(next) and (given is none or given == next) { longer.push(start + [next]) }
      }
    }

    orders = longer
  }

  orders.filter(order => clue.seen.all(person => order.has(person))).sorted()
}

// This also checks that a span says neither more nor less than the values that it stands for.
fn span_of(values: Set<Int>) -> Span {
  sorted = List.filled_by(13, step => 16 + step).filter(degrees => values.has(degrees))
  expect sorted[sorted.size - 1] - sorted[0] + 1 == sorted.size
  between(sorted[0], sorted[sorted.size - 1])
}

// Every setting of the dial before the first visit, and after each.
fn settings(start: Int, order: Lineup, allowed: [List<Range>]) -> List<Set<Int>> {
  var found: List<Set<Int>> = [Set.of([start])]
  for turn, person in order {
    var next = Set<Int>()
    for range in allowed[person] {
      for dial in found[turn] { next.add(dial.clamp(range.low, range.high)) }
    }

    found.push(next)
  }

  found
}

// Walks back from the reading, keeping each setting and range that leads to it.
fn model_fit(clue: Clue, order: Lineup, allowed: [List<Range>], limit: Limit?) -> Fit {
  reached = settings(clue.before, order, allowed)
  var wanted = Set.of([Int(clue.after)]), leaves = List<Span>(), useful: List<List<Range>> = allowed
  for turn, person in reverse order {
    leaves.insert(0, span_of(wanted))
    var earlier = Set<Int>()
    useful[person].clear()
    for range in allowed[person] {
      for dial in reached[turn] {
        if wanted.has(dial.clamp(range.low, range.high)) {
          earlier.add(dial)
          useful[person].push(range)
        }
      }
    }

    wanted = earlier
  }

  values =
    limit.map(asked => span_of(Set.of(useful[asked.person].map(range => Int(range.at(asked.end))))))
  Fit { order, leaves, values }
}

fn model(clue: Clue, marks: [Mark], headcount: Size, limit: Limit?) -> Working {
  allowed = List.filled_by(headcount, person => ranges_allowed(marks, person))
  orders = orders_allowed(clue, headcount)
  var fits = List<Fit>(), failing = List<Miss>(), dead_ends = List<DeadEnd>()
  for order in orders {
    reached = settings(clue.before, order, allowed)
    if reached[order.size].has(clue.after) {
      fits.push(model_fit(clue, order, allowed, limit))
    } else {
      failing.push(Miss { order, leaves: reached[1..].map(span_of) })
    }
  }

  for person, ranges in allowed {
    var maybe_bearable = Set<Int>()
    for range in ranges {
      for degrees in range.low..=range.high { maybe_bearable.add(degrees) }
    }

    count = failing.count(miss => miss.order.last() == person)
    if count >= 2 and not maybe_bearable.has(clue.after) {
      dead_ends.push(DeadEnd { person, orders: count, maybe_bearable: span_of(maybe_bearable) })
      failing.retain(miss => miss.order.last() != person)
    }
  }

  Working { reading: clue.after, limit, orders: orders.size, fits, dead_ends, misses: failing }
}

test "the working is what trying every range gives, for any stretch and any player's marks" (
  id: CaseId,
  seed: u32,
) {
  set_time_limit(120s)
  puzzle = set_case(id)
  headcount = puzzle.headcount()
  written = players_notes(puzzle, seed)
  limits = all_limits(headcount)
  for stretch, clue in puzzle.clues {
    limit = limits.get((Int(seed) + stretch) % (limits.size + 1))
    expect Working(clue, written.known(headcount), limit)
      == model(clue, written.marks, headcount, limit)
  }
}
