// The working behind a hint: what becomes of each order that the witnesses allow in one stretch.
// It's given just that stretch's clue and the player's marks, and never their visits or the answer.
import ./bounds { Bounds, Span, reach, supposing }
import ./clues { Clue }
import ./dial { Degrees, Limit, Lineup, Person }

// An order that can end at the reading. `leaves` has where each visitor leaves the dial on the way
// there, and `values` has what that leaves for the hint's limit, if it's about one.
pub data Fit { order: Lineup, leaves: List<Span>, values: Span? }

// Several orders that end with someone who can't bear the reading.
pub data DeadEnd { person: Person, orders: Size, bearable: Span }

// Any other order, with wherever each visitor could leave the dial.
pub data Miss { order: Lineup, leaves: List<Span> }

pub data Working {
  reading: Degrees,
  limit: Limit?,
  orders: Size,
  fits: List<Fit>,
  dead_ends: List<DeadEnd>,
  misses: List<Miss>,
}

pub fn Working.new(clue: Clue, known: [Bounds], limit: Limit?) -> Working {
  orders = clue.lineups(known.size)
  everyone: List<Person> = List.filled_by(known.size, person => person)
  dead_ends = everyone.filter_map(person => dead_end(clue, known, orders, person))
  var fits = List<Fit>(), misses = List<Miss>()
  for order in orders {
    if can_end(known, order, clue.before, clue.after) {
      fits.push(fit(clue, known, order, limit))
    } else if not dead_ends.any(shared => order.last() == shared.person) {
      misses.push(Miss { order, leaves: path(clue, known, order) })
    }
  }

  Working { reading: clue.after, limit, orders: orders.size, fits, dead_ends, misses }
}

fn can_end(known: [Bounds], order: [Person], start: Degrees, reading: Degrees) -> Bool {
  reach(known, order, Span.only(start)).has(reading)
}

// Where the dial could be after each visit, whatever the reading.
fn path(clue: Clue, known: [Bounds], order: Lineup) -> List<Span> {
  List.filled_by(order.size, turn => reach(known, order[..turn + 1], Span.only(clue.before)))
}

fn fit(clue: Clue, known: [Bounds], order: Lineup, limit: Limit?) -> Fit {
  var leaves = List<Span>()
  for turn, span in path(clue, known, order) {
    leaves.push(trimmed(span, left => can_end(known, order[turn + 1..], left, clue.after)))
  }

  Fit { order, leaves, values: limit.map(asked => values_left(clue, known, order, asked)) }
}

fn values_left(clue: Clue, known: [Bounds], order: Lineup, limit: Limit) -> Span {
  trimmed(known[limit.person].span(limit.end), value => {
    can_end(supposing(known, limit, Span.only(value)), order, clue.before, clue.after)
  })
}

// Drops the values at the span's ends that won't do. Raising the dial or a limit never lowers the
// reading, so none is left in the middle.
fn trimmed(span: Span, will_do: fn(Degrees) -> Bool) -> Span {
  var left = copy span
  while left.least < left.most and not will_do(left.least) { left.least += 1 }
  while left.least < left.most and not will_do(left.most) { left.most -= 1 }
  left
}

fn dead_end(clue: Clue, known: [Bounds], orders: [Lineup], person: Person) -> DeadEnd? {
  bearable = Span { least: known[person].coldest.low, most: known[person].warmest.high }
  count = orders.count(order => order.last() == person)
  if count < 2 or bearable.has(clue.after) { return none }
  DeadEnd { person, orders: count, bearable }
}
