// What the player is told, and what it means for an answer to explain it.
import ./dial { Degrees, Lineup, Person, Range, dial_after }

// What's known of one stretch, which is the time from one reading to the next.
pub data Clue {
  before: Degrees,
  after: Degrees,
  // There's an entry for each visit, which names the visitor if the visit is given in advance.
  given: List<Person?>,
  // These people also walked by, in some order. The list may leave others out.
  seen: List<Person> = [],
}

// How many of the visitors nobody saw.
pub fn Clue.unseen(self) -> Int { @given.count(visitor => visitor is none) - @seen.size }

// The people who could have made the visits that aren't given.
pub fn Clue.choices(self, headcount: Size) -> List<Person> {
  claim every person: Person { result.has(person) == @offers(person, headcount) }

  if @unseen() == 0 { return @seen }
  everyone: List<Person> = List.filled_by(headcount, person => person)
  everyone.filter(person => not @given.has(person))
}

pub spec fn Clue.offers(self, person: Person, headcount: Size) -> Bool {
  if @unseen() == 0 { @seen.has(person) } else { person < headcount and not @given.has(person) }
}

// The people who could have been an unseen visitor, in the suspects' order.
pub fn Clue.unaccounted(self, headcount: Size) -> List<Person> {
  claim every person: Person {
    result.has(person)
      == (@unseen() != 0
        and person < headcount
        and not @seen.has(person)
        and not @given.has(person))
  }

  claim every later in 1..result.size { result[later - 1] < result[later] }

  @choices(headcount).filter(person => not @seen.has(person))
}

// A range for each person, and a lineup for each stretch.
pub data Answer { ranges: List<Range>, lineups: List<Lineup> }

// Every visitor works in the office, and nobody passes twice in one stretch.
pub fn is_lineup(people: [Person], headcount: Size) -> Bool {
  every turn, person in people { person < headcount and not people[..turn].has(person) }
}

// Whether the lineup agrees with the witnesses.
pub fn Clue.allows(self, lineup: [Person], headcount: Size) -> Bool {
  lineup.size == @given.size
    and is_lineup(lineup, headcount)
    and every turn, visitor in @given { visitor is none or visitor == lineup[turn] }
    and @seen.all(person => lineup.has(person))
}

pub fn Clue.lineups(self, headcount: Size) -> List<Lineup> {
  claim every lineup: Lineup { result.has(lineup) == @allows(lineup, headcount) }
  claim result.all_distinct(lineup => lineup)

  sequences(@given.size, headcount).filter(lineup => @allows(lineup, headcount))
}

// Every list of `length` people, including those with repeats.
fn sequences(length: Size, headcount: Size) -> List<Lineup> {
  claim every lineup: Lineup {
    if lineup.size == length and lineup.all(person => person < headcount) { result.has(lineup) }
  }

  claim result.all_distinct(lineup => lineup)

  if length == 0 { return [[]] }
  shorter = sequences(length - 1, headcount)
  var found = List<Lineup>()
  for done, start in shorter {
    invariant every earlier in shorter[..done] {
      every person: Person {
        if person < headcount { found.has(earlier + [person]) }
      }
    }

    invariant every lineup in found { shorter[..done].has(lineup[..lineup.size - 1]) }

    found.append(continuations(start, headcount))
  }

  prove every lineup: Lineup {
    if lineup.size == length and lineup.all(person => person < headcount) { found.has(lineup) }
  } by {
    prove shorter.has(lineup[..length - 1])
  }

  found
}

fn continuations(start: Lineup, headcount: Size) -> List<Lineup> {
  claim every person: Person {
    if person < headcount { result.has(start + [person]) }
  }

  claim result.size == headcount and every person, lineup in result { lineup == start + [person] }

  var found = List<Lineup>()
  for next in 0..headcount { found.push(start + [next]) }

  found
}

pub fn Clue.fits(self, ranges: [Range], lineup: [Person]) -> Bool {
  @allows(lineup, ranges.size) and dial_after(ranges, lineup, @before) == @after
}

pub fn Answer.explains(self, clues: [Clue]) -> Bool {
  @lineups.size == clues.size
    and every stretch, clue in clues { clue.fits(@ranges, @lineups[stretch]) }
}

// The orders in which the same people would have left the same reading, including the real one.
pub fn lookalikes(ranges: [Range], lineup: [Person], start: Degrees) -> List<Lineup> {
  claim every order: Lineup {
    if is_lookalike(ranges, lineup, start, order) { result.has(order) }
  }

  reading = dial_after(ranges, lineup, start)
  any_order = Clue {
    before: start,
    after: reading,
    given: List.filled(lineup.size, none),
    seen: lineup,
  }

  any_order.lineups(ranges.size).filter(order => dial_after(ranges, order, start) == reading)
}

pub spec fn is_lookalike(
  ranges: [Range],
  lineup: [Person],
  start: Degrees,
  order: [Person],
) -> Bool {
  is_lineup(order, ranges.size)
    and is_lineup(lineup, ranges.size)
    and order.size == lineup.size
    and lineup.all(person => order.has(person))
    and dial_after(ranges, order, start) == dial_after(ranges, lineup, start)
}
