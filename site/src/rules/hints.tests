import ./level { CaseId, Level }
import ./setter { set_case }

test "hints alone solve a case, and never have to take anything back" {
  set_time_limit(120s)
  puzzle = set_case(CaseId { level: each(Level.all), number: each(11..=16) })
  var notes = Notebook.blank(puzzle)
  for _ in 0..200 {
    hint = next_hint(puzzle, notes) else break
    expect hint is :limit(_, _) | :order(_, _)
    hint.apply(edit notes)
    expect notes.suits(puzzle)
  }

  expect notes.solves(puzzle)
}
