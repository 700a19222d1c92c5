// What the dial would have done in one stretch, if the player's notes were right. This never looks
// at the answer, so it gives nothing away.
import ./bounds { Bounds, Span, admits_all, whole_dial }
import ./clues { Clue }
import ./dial { Lineup, Person, Range }
import ./fairness { dial_at }

pub type Verdict =
  | undecided
  | fits
  // The notes would leave the dial in this span, which doesn't hold the reading.
  | misses(Span)
  // Every visit is filled, but not by this person, who was seen.
  | leaves_out(Person)

// One visit, with where the dial could be before and after it.
pub data Step { visitor: Person?, found: Span, left: Span }

pub data Trace { steps: List<Step>, verdict: Verdict }

pub fn Trace.new(clue: Clue, visits: [Person?], known: [Bounds]) -> Trace {
  claim result.steps.map(step => step.visitor) == visits
  claim (result.verdict is :leaves_out(_))
    == (not visits.has(none) and any person in clue.seen { not visits.has(person) })

  // Whatever else the player goes on to fill in, the path and the verdict were right.
  claim every ranges: List<Range> {
    every lineup: Lineup {
      if completes(known, visits, ranges, lineup) {
        follows(result.steps, clue, ranges, lineup)
          and is_right(result.verdict, clue, visits, ranges, lineup)
      }
    }
  }

  var steps = List<Step>(), found = Span.only(clue.before)
  for passed, visitor in visits {
    invariant every ranges: List<Range> {
      every lineup: Lineup {
        if completes(known, visits, ranges, lineup) {
          follows(steps, clue, ranges, lineup)
            and found.has(dial_at(ranges, lineup, clue.before, passed))
        }
      }
    }

    left = if visitor is some(person) { known[person].adjust(found) } else { whole_dial }
    steps.push(Step { visitor, found, left })
    found = left
  }

  Trace { steps, verdict: judge(clue, visits, found) }
}

// Whether the ranges and the lineup are one way to finish the player's notes.
spec fn completes(known: [Bounds], visits: [Person?], ranges: [Range], lineup: [Person]) -> Bool {
  admits_all(known, ranges)
    and lineup.size == visits.size
    and lineup.all(person => person < ranges.size)
    and every turn, visitor in visits { visitor is none or visitor == lineup[turn] }
}

spec fn follows(steps: [Step], clue: Clue, ranges: [Range], lineup: [Person]) -> Bool {
  every turn, step in steps {
    step.found.has(dial_at(ranges, lineup, clue.before, turn))
      and step.left.has(dial_at(ranges, lineup, clue.before, turn + 1))
  }
}

spec fn is_right(
  verdict: Verdict,
  clue: Clue,
  visits: [Person?],
  ranges: [Range],
  lineup: [Person],
) -> Bool {
  ending = dial_at(ranges, lineup, clue.before, lineup.size)
  match verdict {
    :undecided => true
    :fits =>
      ending == clue.after and not visits.has(none) and clue.seen.all(person => visits.has(person))
    :misses(span) => span.has(ending) and not span.has(clue.after)
    :leaves_out(person) => clue.seen.has(person) and not lineup.has(person)
  }
}

fn judge(clue: Clue, visits: [Person?], ending: Span) -> Verdict {
  is_full = not visits.has(none)
  if is_full and clue.seen.first_where(person => not visits.has(person)) is some(missing) {
    return :leaves_out(missing)
  }

  if not ending.has(clue.after) { return :misses(ending) }
  if is_full and ending.exact() is not none { :fits } else { :undecided }
}
