// The thermostat, and what people do to it.
import json { Json }

pub const dial_min = 16
pub const dial_max = 28

pub type Degrees = Int where dial_min <= it <= dial_max

// A coworker is a position in the office's list of ranges.
pub type Person = Size

// The people who passed between two readings, in the order that they came.
pub type Lineup = List<Person>

pub table End | word: Str {
  low         | "lowest"
  high        | "highest"
}

pub End is Json

// One end of one person's range.
pub data Limit is Json { person: Person, end: End }

// The temperatures that someone can bear.
pub data Range { low: Degrees, high: Degrees } where low <= high

pub fn Range.at(self, end: End) -> Degrees {
  match end {
    :low => @low
    :high => @high
  }
}

pub fn Range.has(self, degrees: Int) -> Bool { @low <= degrees <= @high }

// Where someone with this range leaves the dial.
pub fn Range.adjust(self, dial: Degrees) -> Degrees {
  claim @low <= result <= @high
  claim if @low <= dial <= @high { result == dial }
  claim every bearable in @low..=@high { (result - dial).abs() <= (bearable - dial).abs() }

  if dial < @low { @low } else if dial > @high { @high } else { dial }
}

// Where the dial stands once everyone in the lineup has passed it.
pub fn dial_after(ranges: [Range], lineup: [Person], start: Degrees) -> Degrees {
  require lineup.all(person => person < ranges.size)

  if lineup.is_empty() { return start }
  dial_after(ranges, lineup[1..], ranges[lineup[0]].adjust(start))
}

// Whether the limit's owner turns the dial to it, and everyone after them leaves it there, so that
// the next reading shows it.
pub fn shows_limit(ranges: [Range], lineup: [Person], start: Degrees, limit: Limit) -> Bool {
  turn = lineup.find(limit.person) else return false
  degrees = ranges[limit.person].at(limit.end)
  found = dial_after(ranges, lineup[..turn], start)
  is_unbearable = if limit.end == :low { found < degrees } else { found > degrees }
  is_unbearable and lineup[turn + 1..].all(later => ranges[later].has(degrees))
}

pub fn all_limits(headcount: Size) -> List<Limit> {
  claim every limit: Limit { result.has(limit) == (limit.person < headcount) }

  var limits = List<Limit>()
  for person in 0..headcount {
    limits.push(Limit { person, end: :low })
    limits.push(Limit { person, end: :high })
  }

  limits
}
