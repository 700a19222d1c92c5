import ./level { CaseId }
import ./notebook { Mark }
import ./sample { players_notes }
import ./setter { set_case }

const quarrel = Clue { before: 21, after: 20, given: [none, none], seen: [0] }

const notes: List<Bounds> = [
  Bounds {}.within(:high, Span.only(20)),
  Bounds {}.within(:low, Span.only(23)),
  Bounds {},
]

test "a stretch can fit before the limits that it doesn't touch are known" {
  followed = Trace(quarrel, [1, 0], notes)
  expect followed.steps.map(step => step.left) == [Span.only(23), Span.only(20)]
  expect followed.verdict == :fits
}

test "the wrong last visitor misses the reading, whoever came first" {
  expect Trace(quarrel, [0, 1], notes).verdict == :misses(Span.only(23))
  expect Trace(quarrel, [none, 1], notes).verdict == :misses(Span { least: 23, most: 28 })
}

test "an empty visit or an unknown range leaves the stretch undecided" {
  expect Trace(quarrel, [none, 0], notes).verdict == :undecided
  expect Trace(quarrel, [0, 2], notes).verdict == :undecided
}

test "someone who was seen has to be in the lineup" {
  expect Trace(quarrel, [1, 2], notes).verdict == :leaves_out(0)
}

fn allows(marks: [Mark], person: Person, low: Int, high: Int) -> Bool {
  marks.filter(mark => mark.limit.person == person).all(mark => {
    value = if mark.limit.end == :low { low } else { high }
    match mark.relation {
      :exactly => value == mark.degrees
      :at_least => value >= mark.degrees
      :at_most => value <= mark.degrees
    }
  })
}

// Tries every range that the marks allow. An empty visit could be anyone, with any range.
fn endings(start: Int, visits: [Person?], marks: [Mark]) -> List<Int> {
  var dials = Set.of([start])
  for visitor in visits {
    var next = Set<Int>()
    for low in 16..=28 {
      for high in low..=28 {
        if visitor is some(person) and not allows(marks, person, low, high) { continue }
        for found in dials { next.add(found.clamp(low, high)) }
      }
    }

    dials = next
  }

  List.filled_by(13, step => 16 + step).filter(degrees => dials.has(degrees))
}

// The proof would pass a verdict that was always undecided.
test "a verdict is given whenever the notes settle it" (id: CaseId, seed: u32) {
  set_time_limit(120s)
  puzzle = set_case(id)
  written = players_notes(puzzle, seed)
  for stretch, clue in puzzle.clues {
    visits = written.visits[stretch]
    verdict = Trace(clue, visits, written.known(puzzle.headcount())).verdict
    possible = endings(clue.before, visits, written.marks)
    is_full = not visits.has(none)
    if is_full and clue.seen.any(person => not visits.has(person)) {
      expect verdict is :leaves_out(_)
    } else if not possible.has(clue.after) {
      expect verdict == :misses(Span { least: possible[0], most: possible[possible.size - 1] })
    } else if is_full and possible.size == 1 {
      expect verdict == :fits
    } else {
      expect verdict == :undecided
    }
  }
}
