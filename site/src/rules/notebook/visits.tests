import ../sample { sample_puzzle }

test "placing someone twice in a stretch swaps them" {
  var notes = Notebook.blank(sample_puzzle())
  notes.place(0, 0, 0)
  notes.place(0, 1, 0)
  expect notes.visits[0] == [none, 0]
  notes.place(0, 0, 1)
  notes.place(0, 0, 0)
  expect notes.visits[0] == [0, 1]
}

test "a name takes the place of the last guess, and never of someone who was seen or given" {
  (given, seen, before, after): (List<Person?>, List<Person>, List<Person?>, List<Person?>) = each(
    ([none, none, none], [0, 1], [4, 1, none], [4, 1, 0]),
    ([none, none, none], [0, 1], [4, 5, 1], [4, 0, 1]),
    ([none, none, none], [0, 1], [1, 4, 5], [1, 4, 0]),
    ([none, none, 2], [0], [4, 5, 2], [4, 0, 2]),
  )
  var notes = Notebook { marks: [], visits: [before] }
  notes.toggle_visitor(0, Clue { before: 20, after: 20, given, seen }, 0)
  expect notes.visits == [after]
}
