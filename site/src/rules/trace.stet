// What the dial would have done in one stretch, if the player's notes were right. This never looks
// at the answer, so it gives nothing away.
import ./bounds { Bounds, Span, whole_dial }
import ./clues { Clue }
import ./dial { Person }

pub type Verdict =
  | undecided
  | fits
  // The notes would leave the dial in this span, which doesn't hold the reading.
  | misses(Span)
  // Every visit is filled, but not by this person, who was seen.
  | leaves_out(Person)

// One visit, with where the dial could be before and after it.
pub data Step { visitor: Person?, found: Span, left: Span }

pub data Trace { steps: List<Step>, verdict: Verdict }

pub fn Trace.new(clue: Clue, visits: [Person?], known: [Bounds]) -> Trace {
  var steps = List<Step>(), found = Span.only(clue.before)
  for visitor in visits {
    left = if visitor is some(person) { known[person].adjust(found) } else { whole_dial }
    steps.push(Step { visitor, found, left })
    found = left
  }

  Trace { steps, verdict: judge(clue, visits, found) }
}

fn judge(clue: Clue, visits: [Person?], ending: Span) -> Verdict {
  is_full = not visits.has(none)
  if is_full and clue.seen.first_where(person => not visits.has(person)) is some(missing) {
    return :leaves_out(missing)
  }

  if not ending.has(clue.after) { return :misses(ending) }
  if is_full and ending.exact() is not none { :fits } else { :undecided }
}
