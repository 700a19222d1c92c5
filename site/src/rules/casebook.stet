// What the browser keeps between visits.
import json { Json }
import ./level { CaseId, Level }
import ./notebook { Notebook }
import ./puzzle { Puzzle }

// The whole casebook is saved at each move, so the cases that were played longest ago are dropped.
const max_entries = 200

pub data Entry is Json { id: CaseId, notes: Notebook }

// The case that was played last is at the end.
pub data Casebook is Json { entries: List<Entry> = [] }

pub fn Casebook.keep(edit self, id: CaseId, notes: Notebook) {
  @entries.retain(entry => entry.id != id)
  @entries.push(Entry { id, notes })
  if @entries.size > max_entries { _ = @entries.remove(0) }
}

// Saved text may have been written by hand or by another version, so notes that don't suit the case
// are ignored.
pub fn Casebook.notes(self, id: CaseId, puzzle: Puzzle) -> Notebook {
  for entry in @entries {
    if entry.id == id and entry.notes.suits(puzzle) { return entry.notes }
  }

  Notebook.blank(puzzle)
}

pub fn Casebook.latest(self) -> CaseId { @entries.last()?.id else @latest_at(:mild) }

pub fn Casebook.latest_at(self, level: Level) -> CaseId {
  @entries.last_where(entry => entry.id.level == level)?.id else CaseId { level, number: 1 }
}
