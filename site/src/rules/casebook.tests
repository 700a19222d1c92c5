import ./sample { sample_puzzle }

test "a full casebook drops the case that was played longest ago" {
  notes = Notebook.blank(sample_puzzle())
  var book = Casebook {}
  for number in 1..=200 { book.keep(CaseId { level: :warm, number }, notes) }
  book.keep(CaseId { level: :warm, number: 1 }, notes)
  book.keep(CaseId { level: :mild, number: 9 }, notes)
  expect book.entries.size == 200 and book.entries[0].id.number == 3
  expect book.latest().code() == "mild-9" and book.latest_at(:warm).code() == "warm-1"
}
