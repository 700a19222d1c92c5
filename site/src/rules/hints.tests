import ./level { CaseId, Level }
import ./sample { players_notes }
import ./setter { set_case }

test "hints alone solve a case, and never have to take anything back" {
  set_time_limit(120s)
  puzzle = set_case(CaseId { level: each(Level.all), number: each(11..=16) })
  var notes = Notebook.blank(puzzle)
  for _ in 0..200 {
    hint = next_hint(puzzle, notes) else break
    expect hint is :limit(_, _) | :order(_, _)
    hint.apply(edit notes)
    expect notes.suits(puzzle)
  }

  expect notes.solves(puzzle)
}

test "from any player's notes, hints clear the mistakes and then lead to the answer" (
  id: CaseId,
  seed: u32,
) {
  set_time_limit(120s)
  puzzle = set_case(id)
  var notes = players_notes(puzzle, seed), is_deducing = false
  for _ in 0..400 {
    hint = next_hint(puzzle, notes) else break
    is_deduction = hint is :limit(_, _) | :order(_, _)
    expect is_deduction or not is_deducing
    is_deducing = is_deduction
    earlier = copy notes
    hint.apply(edit notes)
    expect notes != earlier and not earlier.solves(puzzle)
  }

  expect notes.solves(puzzle) and next_hint(puzzle, notes) is none
}
