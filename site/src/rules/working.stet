// The working behind a hint: what becomes of each order that the witnesses allow in one stretch.
// It's given just that stretch's clue and the player's marks, and never their visits or the answer.
import ./bounds { Bounds, Span, admits_all, reach, supposing }
import ./clues { Clue }
import ./dial { Degrees, Limit, Lineup, Person, Range, dial_after }

// An order that can end at the reading. `leaves` has where each visitor leaves the dial on the way
// there, and `values` has what that leaves for the hint's limit, if it's about one.
pub data Fit { order: Lineup, leaves: List<Span>, values: Span? }

// Several orders that end with someone who can't bear the reading.
pub data DeadEnd { person: Person, orders: Size, maybe_bearable: Span }

// Any other order, with wherever each visitor could leave the dial.
pub data Miss { order: Lineup, leaves: List<Span> }

pub data Working {
  reading: Degrees,
  limit: Limit?,
  orders: Size,
  fits: List<Fit>,
  dead_ends: List<DeadEnd>,
  misses: List<Miss>,
}

pub fn Working.new(clue: Clue, known: [Bounds], limit: Limit?) -> Working {
  spec allowed = clue.lineups(known.size)

  // Every order that the witnesses allow is in exactly one line, and the counts are right.
  claim every order: Lineup {
    if clue.allows(order, known.size) { result.groups_with(order) == 1 }
  }

  claim result.fits.all_distinct(fit => fit.order)
  claim result.dead_ends.all_distinct(dead_end => dead_end.person)
  claim result.misses.all_distinct(miss => miss.order)
  claim result.fits.all(fit => clue.allows(fit.order, known.size))
  claim result.misses.all(miss => clue.allows(miss.order, known.size))
  claim result.orders == allowed.size and result.reading == clue.after and result.limit == limit
  claim every dead_end in result.dead_ends {
    dead_end.orders >= 2
      and dead_end.orders == allowed.count(order => order.last() == dead_end.person)
  }

  // Whatever the ranges really are, if the marks are true then so is every line.
  claim every ranges: List<Range> {
    if admits_all(known, ranges) {
      result.fits.all(fit => fit.is_true(clue, ranges, limit))
        and result.dead_ends.all(dead_end => dead_end.is_true(clue, ranges))
        and result.misses.all(miss => miss.is_true(clue, ranges))
    }
  }

  // It never dismisses an order that could be the real one.
  claim every ranges: List<Range> {
    every order: Lineup {
      if admits_all(known, ranges) and clue.fits(ranges, order) {
        result.fits.any(fit => fit.order == order)
      }
    }
  }

  orders = clue.lineups(known.size)
  dead_ends = find_dead_ends(clue, known, orders)
  fitting = orders.filter(order => can_end(known, order, clue.before, clue.after))
  missing = orders.filter(order => {
    not can_end(known, order, clue.before, clue.after)
      and not dead_ends.any(dead_end => order.last() == dead_end.person)
  })

  prove every order in fitting {
    not dead_ends.any(dead_end => order.last() == dead_end.person)
  } by {
    if order.size > 0 { ends_bearably(known, order, Span.only(clue.before)) }
  }

  Working {
    reading: clue.after,
    limit,
    orders: orders.size,
    fits: fitting.map(order => fit(clue, known, order, limit)),
    dead_ends,
    misses: missing.map(order => miss(clue, known, order)),
  }
}

spec fn Working.groups_with(self, order: Lineup) -> Int {
  Int(@fits.any(fit => fit.order == order))
    + Int(@dead_ends.any(dead_end => order.last() == dead_end.person))
    + Int(@misses.any(miss => miss.order == order))
}

// Whether each visitor leaves the dial where the line says.
spec fn passes_through(leaves: [Span], clue: Clue, ranges: [Range], order: [Person]) -> Bool {
  leaves.size == order.size
    and every turn, span in leaves { span.has(dial_after(ranges, order[..turn + 1], clue.before)) }
}

spec fn Fit.is_true(self, clue: Clue, ranges: [Range], limit: Limit?) -> Bool {
  if dial_after(ranges, @order, clue.before) == clue.after {
    passes_through(@leaves, clue, ranges, @order)
      and if limit is some(asked) {
        asked.person < ranges.size
          and @values is some(values)
          and values.has(ranges[asked.person].at(asked.end))
      }
  }
}

spec fn DeadEnd.is_true(self, clue: Clue, ranges: [Range]) -> Bool {
  @maybe_bearable.has(ranges[@person].low)
    and @maybe_bearable.has(ranges[@person].high)
    and not @maybe_bearable.has(clue.after)
}

spec fn Miss.is_true(self, clue: Clue, ranges: [Range]) -> Bool {
  passes_through(@leaves, clue, ranges, @order)
    and dial_after(ranges, @order, clue.before) != clue.after
}

fn can_end(known: [Bounds], order: [Person], start: Degrees, reading: Degrees) -> Bool {
  reach(known, order, Span.only(start)).has(reading)
}

// Where the dial could be after each visit, whatever the reading.
fn path(clue: Clue, known: [Bounds], order: Lineup) -> List<Span> {
  require order.all(person => person < known.size)
  claim result.size == order.size
  claim every ranges: List<Range> {
    if admits_all(known, ranges) { passes_through(result, clue, ranges, order) }
  }

  List.filled_by(order.size, turn => reach(known, order[..turn + 1], Span.only(clue.before)))
}

fn miss(clue: Clue, known: [Bounds], order: Lineup) -> Miss {
  require order.all(person => person < known.size)
  claim result.order == order
  claim every ranges: List<Range> {
    if admits_all(known, ranges) and not can_end(known, order, clue.before, clue.after) {
      result.is_true(clue, ranges)
    }
  }

  Miss { order, leaves: path(clue, known, order) }
}

fn fit(clue: Clue, known: [Bounds], order: Lineup, limit: Limit?) -> Fit {
  require order.all(person => person < known.size)
  claim result.order == order
  claim every ranges: List<Range> {
    if admits_all(known, ranges) { result.is_true(clue, ranges, limit) }
  }

  spans = path(clue, known, order)
  Fit {
    order,
    leaves: List.filled_by(order.size, turn => on_the_way(clue, known, order, turn, spans[turn])),
    values: limit.map(asked => values_left(clue, known, order, asked)),
  }
}

// The part of a visit's span from which the later visitors can still reach the reading.
fn on_the_way(clue: Clue, known: [Bounds], order: Lineup, turn: Size, span: Span) -> Span {
  require order.all(person => person < known.size) and turn < order.size
  claim every ranges: List<Range> {
    if admits_all(known, ranges) and dial_after(ranges, order, clue.before) == clue.after {
      left = dial_after(ranges, order[..turn + 1], clue.before)
      if span.has(left) { result.has(left) }
    }
  }

  prove every ranges: List<Range> {
    if admits_all(known, ranges) {
      dial_after(ranges, order, clue.before)
        == dial_after(ranges, order[turn + 1..], dial_after(ranges, order[..turn + 1], clue.before))
    }
  } by {
    if admits_all(known, ranges) { goes_on_from(ranges, order, clue.before, turn + 1) }
  }

  trimmed(span, left => can_end(known, order[turn + 1..], left, clue.after))
}

proof fn goes_on_from(ranges: [Range], order: [Person], start: Degrees, passed: Size) {
  require passed <= order.size and order.all(person => person < ranges.size)
  claim dial_after(ranges, order, start)
    == dial_after(ranges, order[passed..], dial_after(ranges, order[..passed], start))

  if passed > 0 {
    goes_on_from(ranges, order[1..], ranges[order[0]].adjust(start), passed - 1)
  }
}

fn values_left(clue: Clue, known: [Bounds], order: Lineup, limit: Limit) -> Span {
  require order.all(person => person < known.size) and limit.person < known.size
  claim every ranges: List<Range> {
    if admits_all(known, ranges) and dial_after(ranges, order, clue.before) == clue.after {
      result.has(ranges[limit.person].at(limit.end))
    }
  }

  trimmed(known[limit.person].span(limit.end), value => {
    can_end(supposing(known, limit, Span.only(value)), order, clue.before, clue.after)
  })
}

// Drops the values at the span's ends that won't do. Raising the dial or a limit never lowers the
// reading, so none is left in the middle.
fn trimmed(span: Span, will_do: fn(Degrees) -> Bool) -> Span {
  var left = copy span
  while left.least < left.most and not will_do(left.least) { left.least += 1 }
  while left.least < left.most and not will_do(left.most) { left.most -= 1 }
  left
}

fn find_dead_ends(clue: Clue, known: [Bounds], orders: [Lineup]) -> List<DeadEnd> {
  claim result.all_distinct(dead_end => dead_end.person)
  claim every dead_end in result {
    dead_end.person < known.size
      and dead_end.maybe_bearable == known[dead_end.person].maybe_bearable()
      and not dead_end.maybe_bearable.has(clue.after)
      and dead_end.orders >= 2
      and dead_end.orders == orders.count(order => order.last() == dead_end.person)
  }

  var found = List<DeadEnd>()
  for person, bounds in known {
    count = orders.count(order => order.last() == person)
    if count >= 2 and not bounds.maybe_bearable().has(clue.after) {
      found.push(DeadEnd { person, orders: count, maybe_bearable: bounds.maybe_bearable() })
    }
  }

  found
}

// Nobody leaves the dial at a temperature that they can't bear.
proof fn ends_bearably(known: [Bounds], order: [Person], start: Span) {
  require order.size > 0 and order.all(person => person < known.size)
  claim reach(known, order, start).least >= known[order[order.size - 1]].coldest.low
  claim reach(known, order, start).most <= known[order[order.size - 1]].warmest.high

  if order.size > 1 {
    ends_bearably(known, order[1..], known[order[0]].adjust(start))
  }
}
