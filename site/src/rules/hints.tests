import ./level { CaseId, Level }
import ./sample { cross_off_the_absent, players_notes }
import ./setter { set_case }

test "hints alone solve a case, and never have to take anything back" {
  set_time_limit(120s)
  puzzle = set_case(CaseId { level: each(Level.all), number: each(11..=16) })
  var notes = Notebook.blank(puzzle)
  for _ in 0..200 {
    hint = next_hint(puzzle, notes) else break
    expect hint is :limit(_, _) | :order(_, _)
    hint.apply(edit notes)
    expect notes.suits(puzzle)
  }

  expect notes.solves(puzzle)
}

test "from any player's notes, hints clear the mistakes and then lead to the answer" (
  id: CaseId,
  seed: u32,
) {
  set_time_limit(120s)
  puzzle = set_case(id)
  var notes = players_notes(puzzle, seed), is_deducing = false
  for _ in 0..400 {
    hint = next_hint(puzzle, notes) else break
    is_deduction = hint is :limit(_, _) | :order(_, _)
    expect is_deduction or not is_deducing
    is_deducing = is_deduction
    earlier = copy notes
    hint.apply(edit notes)
    expect notes != earlier and not earlier.solves(puzzle)
  }

  expect notes.solves(puzzle) and next_hint(puzzle, notes) is none
}

test "crossing off people who didn't pass changes no hint" (id: CaseId) {
  set_time_limit(120s)
  puzzle = set_case(id)
  var plain = Notebook.blank(puzzle), crossed = Notebook.blank(puzzle)
  cross_off_the_absent(edit crossed, puzzle)
  while next_hint(puzzle, plain) is some(hint) {
    expect next_hint(puzzle, crossed) == hint
    hint.apply(edit plain)
    hint.apply(edit crossed)
  }

  expect crossed.solves(puzzle) and next_hint(puzzle, crossed) is none
}

test "each hint's working leads to what the hint says, and a mistake has none" (
  id: CaseId,
  seed: u32,
) {
  set_time_limit(120s)
  puzzle = set_case(id)
  var notes = players_notes(puzzle, seed)
  while next_hint(puzzle, notes) is some(hint) {
    match (hint, hint.working(puzzle.clues, notes.known(puzzle.headcount()))) {
      (:order(_, lineup), some(shown)) => {
        expect shown.fits.map(fit => copy fit.order) == [lineup] and shown.limit is none
      }
      (:limit(stretch, mark), some(shown)) => {
        expect shown.limit == mark.limit
        expect shown.fits.any(fit => fit.order == puzzle.answer.lineups[stretch])
        for fit in shown.fits {
          expect fit.values is some(values)
            and mark.span().has(values.least)
            and mark.span().has(values.most)
        }
      }
      (_, shown) => expect shown is none and hint is :mistake(_)
    }

    hint.apply(edit notes)
  }
}
