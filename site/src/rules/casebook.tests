import ./sample { mark, sample_puzzle }

test "a full casebook drops the case that was played longest ago" {
  notes = Notebook.blank(sample_puzzle())
  var book = Casebook {}
  for number in 1..=200 { book.keep(CaseId { level: :warm, number }, notes) }
  book.keep(CaseId { level: :warm, number: 1 }, notes)
  book.keep(CaseId { level: :mild, number: 9 }, notes)
  expect book.entries.size == 200 and book.entries[0].id.number == 3
  expect book.latest().code() == "mild-9" and book.latest_at(:warm).code() == "warm-1"
}

test "what starting over cleared lasts as long as its case is among the 200" {
  puzzle = sample_puzzle()
  (id, blank) = (CaseId { level: :mild, number: 1 }, Notebook.blank(puzzle))
  var notes = copy blank, book = Casebook {}
  notes.write(mark(0, :low, :exactly, 20))
  book.keep(id, blank, cleared: notes)
  for number in 1..=199 { book.keep(CaseId { level: :warm, number }, notes) }
  expect Casebook.parse(json.encode(book))?.cleared(id, puzzle) == notes
  book.keep(CaseId { level: :warm, number: 200 }, notes)
  expect book.cleared(id, puzzle) is none
}
