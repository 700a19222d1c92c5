// Solves a case as a careful person would: it takes one stretch at a time, notes what that says
// about each limit, and goes round again. It never guesses, so whatever it finds is the only
// answer.
import ./bounds { Bounds, Span, admits_all, reach, supposing }
import ./clues { Answer, Clue }
import ./dial { Limit, Lineup, Range, all_limits }

// A clue, with all the lineups that its witnesses allow.
pub type Lead { pub readonly clue: Clue, headcount: Size, pub readonly lineups: List<Lineup> }
  claim every lineup: Lineup { @lineups.has(lineup) == @clue.allows(lineup, @headcount) }

pub fn Lead.new(clue: Clue, headcount: Size) -> Lead {
  Lead { clue, headcount, lineups: clue.lineups(headcount) }
}

spec fn Lead.is_met_by(self, ranges: [Range], lineup: Lineup) -> Bool {
  ranges.size == @headcount and @clue.fits(ranges, lineup)
}

fn Lead.could_end_right(self, known: [Bounds], lineup: Lineup) -> Bool {
  reach(known, lineup, Span.only(@clue.before)).has(@clue.after)
}

// The lineups that could still have left the reading.
pub fn Lead.candidates(self, known: [Bounds]) -> List<Lineup> {
  claim every ranges: List<Range> {
    every lineup: Lineup {
      if admits_all(known, ranges) and @is_met_by(ranges, lineup) { result.has(lineup) }
    }
  }

  @lineups.filter(lineup => @could_end_right(known, lineup))
}

// What's left of a limit's span, once the values at its ends that no lineup fits are dropped.
pub fn Lead.narrow(self, known: [Bounds], limit: Limit) -> Span {
  claim @keeps(known, limit, result)

  var span = known[limit.person].span(limit.end)
  while span.least < span.most {
    if @candidates(supposing(known, limit, Span.only(span.least))).is_empty() {
      span.least += 1
    } else if @candidates(supposing(known, limit, Span.only(span.most))).is_empty() {
      span.most -= 1
    } else {
      break
    }
  }

  span
}

// The span holds every value of the limit that agrees with the clue and with what's known.
pub spec fn Lead.keeps(self, known: [Bounds], limit: Limit, span: Span) -> Bool {
  every ranges: List<Range> {
    every lineup: Lineup {
      if admits_all(known, ranges) and @is_met_by(ranges, lineup) {
        span.has(ranges[limit.person].at(limit.end))
      }
    }
  }
}

fn Lead.follow(self, known: [Bounds]) -> List<Bounds> {
  claim @loses_nothing(known, result)

  var learned: List<Bounds> = known
  for limit in all_limits(known.size) {
    learned = supposing(learned, limit, @narrow(learned, limit))
  }

  learned
}

spec fn Lead.loses_nothing(self, known: [Bounds], learned: [Bounds]) -> Bool {
  every ranges: List<Range> {
    every lineup: Lineup {
      if admits_all(known, ranges) and @is_met_by(ranges, lineup) { admits_all(learned, ranges) }
    }
  }
}

// Follows every lead until none has anything more to say.
fn deduce(leads: [Lead], headcount: Size) -> List<Bounds> {
  claim every answer: Answer {
    if meets_all(answer, leads, headcount) { admits_all(result, answer.ranges) }
  }

  var known = List.filled(headcount, Bounds {})
  loop {
    invariant every answer: Answer {
      if meets_all(answer, leads, headcount) { admits_all(known, answer.ranges) }
    }

    earlier = copy known
    for lead in leads {
      invariant every answer: Answer {
        if meets_all(answer, leads, headcount) { admits_all(known, answer.ranges) }
      }

      known = lead.follow(known)
    }

    if known == earlier { return known }
  }
}

spec fn meets_all(answer: Answer, leads: [Lead], headcount: Size) -> Bool {
  answer.ranges.size == headcount
    and answer.lineups.size == leads.size
    and every stretch, lead in leads { lead.is_met_by(answer.ranges, answer.lineups[stretch]) }
}

// Returns none if the clues don't settle every limit and every visit.
pub fn solve(clues: [Clue], headcount: Size) -> Answer? {
  claim if result is some(found) {
    every answer: Answer {
      if answer.ranges.size == headcount and answer.explains(clues) { answer == found }
    }
  }

  leads = clues.map(clue => Lead(clue, headcount))
  known = deduce(leads, headcount)
  if not known.all(bounds => bounds.is_exact()) { return none }
  candidates = leads.map(lead => lead.candidates(known))
  if not candidates.all(lineups => lineups.size == 1) { return none }
  Answer {
    ranges: known.map(bounds => bounds.coldest),
    lineups: candidates.map(lineups => lineups[0]),
  }
}
