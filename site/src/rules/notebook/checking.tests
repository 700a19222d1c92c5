import ../sample { sample_puzzle }

test "notes that no player could have written don't suit the case" {
  puzzle = sample_puzzle()
  var notes = Notebook.blank(puzzle)
  expect notes.suits(puzzle)
  (stretch, visits): (Size, List<Person?>) = each(
    (0, [1, 1]),     // Nobody passes twice.
    (0, [2, none]),  // Both visitors were seen, and this is neither.
    (0, [none]),
    (1, [3]),     // There are only three people.
    (3, [none]),  // These visits are given.
    (4, [2, 0]),
  )
  notes.visits[stretch] = visits
  expect not notes.suits(puzzle)
}

test "marks that can't all be true, or that are about a stranger, don't suit the case" {
  puzzle = sample_puzzle()
  other = each(sample.mark(0, :high, :at_most, 20), sample.mark(3, :low, :exactly, 21))
  var notes = Notebook.blank(puzzle)
  notes.marks.push(sample.mark(0, :low, :at_least, 21))
  expect notes.suits(puzzle)
  notes.marks.push(other)
  expect not notes.suits(puzzle)
}

test "crossings that no player could have made don't suit the case" {
  puzzle = sample_puzzle()
  var notes = Notebook.blank(puzzle)
  notes.place(2, 0, 0)
  for person in [0, 1] { notes.toggle_crossing(puzzle, 1, person) }
  expect notes.suits(puzzle)
  (stretch, person) = each(
    (0, 0),  // This person was seen.
    (0, 2),  // Nobody went unseen.
    (1, 0),  // They're crossed off already.
    (1, 2),  // Nobody would be left.
    (2, 0),  // They're in the visit.
    (2, 3),  // There are only three people.
    (3, 1),  // This visit is given.
    (7, 0),  // There are only seven stretches.
  )
  notes.crossings.push(Crossing { stretch, person })
  expect not notes.suits(puzzle)
}
