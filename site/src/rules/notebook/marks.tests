import ../sample { sample_puzzle }

test "an exact guess can be taken back without losing the bounds under it" {
  var notes = Notebook.blank(sample_puzzle())
  notes.toggle(sample.mark(0, :low, :at_most, 20))
  notes.toggle(sample.mark(0, :low, :exactly, 18))
  expect notes.known(3)[0].span(:low) == Span.only(18)
  notes.toggle(sample.mark(0, :low, :exactly, 18))
  expect notes.known(3)[0].span(:low) == Span { least: 16, most: 20 }
}

test "a lowest that's put above the highest replaces it" {
  var notes = Notebook.blank(sample_puzzle())
  notes.write(sample.mark(0, :high, :exactly, 20))
  notes.write(sample.mark(0, :low, :exactly, 21))
  expect notes.marks == [sample.mark(0, :low, :exactly, 21)]
}

test "no run of marks leaves a person without a possible range" (marks: List<Mark>) {
  var notes = Notebook { marks: [], visits: [] }
  for mark in marks {
    notes.toggle(Mark { ..mark, limit: Limit { ..mark.limit, person: mark.limit.person % 2 } })
    expect notes.known(2).all(bounds => bounds.is_possible())
  }
}
