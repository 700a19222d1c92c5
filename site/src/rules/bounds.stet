// Reasoning about ranges that are only partly known.
//
// Raising anyone's limit never lowers the dial. So to learn where the dial could be, it's enough
// to follow it past the coldest and the warmest ranges that are still possible.
import ./dial { Degrees, End, Limit, Person, Range, dial_after, dial_max, dial_min }

// The values that an unknown temperature could have. There are none if `least` is over `most`.
pub data Span { least: Degrees, most: Degrees }

pub const whole_dial = Span { least: dial_min, most: dial_max }

pub fn Span.only(degrees: Degrees) -> Span { Span { least: degrees, most: degrees } }
pub fn Span.has(self, degrees: Int) -> Bool { @least <= degrees <= @most }

pub fn Span.exact(self) -> Degrees? {
  if @least == @most { @least } else { none }
}

// What's known of one person's range.
pub data Bounds {
  coldest: Range = Range { low: dial_min, high: dial_min },
  warmest: Range = Range { low: dial_max, high: dial_max },
}

pub fn Bounds.span(self, end: End) -> Span {
  Span { least: @coldest.at(end), most: @warmest.at(end) }
}

pub fn Bounds.admits(self, range: Range) -> Bool {
  @span(:low).has(range.low) and @span(:high).has(range.high)
}

// The temperatures that some range within these bounds has.
pub fn Bounds.maybe_bearable(self) -> Span { Span { least: @coldest.low, most: @warmest.high } }

// The temperatures that every range within these bounds has. There may be none.
pub fn Bounds.surely_bearable(self) -> Span { Span { least: @warmest.low, most: @coldest.high } }

pub fn Bounds.is_exact(self) -> Bool { @coldest == @warmest }
pub fn Bounds.is_possible(self) -> Bool { @admits(@coldest) }

// Adds that one end lies in a span. That can narrow the other end too, since the two can't cross.
pub fn Bounds.within(self, end: End, span: Span) -> Bounds {
  claim every range: Range {
    result.admits(range) == (@admits(range) and span.has(range.at(end)))
  }

  Bounds {
    coldest: Range {
      low: if end == :low { max(@coldest.low, span.least) } else { @coldest.low },
      high: max(@coldest.high, span.least),
    },
    warmest: Range {
      low: min(@warmest.low, span.most),
      high: if end == :high { min(@warmest.high, span.most) } else { @warmest.high },
    },
  }
}

// Where this person could leave a dial that they find somewhere in `dial`.
pub fn Bounds.adjust(self, dial: Span) -> Span {
  Span { least: @coldest.adjust(dial.least), most: @warmest.adjust(dial.most) }
}

pub spec fn admits_all(known: [Bounds], ranges: [Range]) -> Bool {
  known.size == ranges.size and every person, range in ranges { known[person].admits(range) }
}

pub fn supposing(known: [Bounds], limit: Limit, span: Span) -> List<Bounds> {
  claim result.size == known.size
  claim every person, bounds in result {
    every range: Range {
      bounds.admits(range)
        == (known[person].admits(range)
          and (person != limit.person or span.has(range.at(limit.end))))
    }
  }

  claim every ranges: List<Range> {
    if admits_all(known, ranges) and span.has(ranges[limit.person].at(limit.end)) {
      admits_all(result, ranges)
    }
  }

  var supposed: List<Bounds> = known
  supposed[limit.person] = known[limit.person].within(limit.end, span)
  supposed
}

// Where the dial could stand once everyone in the lineup has passed it.
pub fn reach(known: [Bounds], lineup: [Person], start: Span) -> Span {
  require lineup.all(person => person < known.size)
  claim every ranges: List<Range> {
    every dial: Degrees {
      if admits_all(known, ranges) and start.has(dial) {
        result.has(dial_after(ranges, lineup, dial))
      }
    }
  }

  if lineup.is_empty() { return start }
  reach(known, lineup[1..], known[lineup[0]].adjust(start))
}
