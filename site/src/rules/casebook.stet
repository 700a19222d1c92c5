// What the browser keeps between visits.
import json { Json }
import ./level { CaseId, Level }
import ./notebook { Notebook }
import ./puzzle { Puzzle }

// The whole casebook is saved at each move, so the cases that were played longest ago are dropped.
const max_entries = 200

// If the case's last move was to start over, `cleared` has the notes from before it.
pub data Entry is Json { id: CaseId, notes: Notebook, cleared: Notebook? = none }

// The case that was played last is at the end.
pub data Casebook { entries: List<Entry> = [] }

pub Casebook is Json { is_saved = true }

// Returns none if the text isn't a casebook at all.
pub fn Casebook.parse(text: Str) -> Casebook? { json.try_decode<Casebook>(text) else salvage(text) }

data UnreadCasebook is Json { entries: List<json.RawJson> }

// Reads each entry by itself, so that one that can't be read costs no other case its notes.
fn salvage(text: Str) -> Casebook? {
  unread = try json.try_decode<UnreadCasebook>(text)
  Casebook { entries: unread.entries.filter_map(entry => json.try_decode<Entry>(entry.text())) }
}

pub fn Casebook.keep(edit self, id: CaseId, notes: Notebook, cleared: Notebook? = none) {
  claim @entries.last() == Entry { id, notes, cleared }
  claim every puzzle: Puzzle {
    if notes.is_playable(puzzle) { @notes(id, puzzle) == notes }
  }

  // What starting over cleared comes back too, and is forgotten at the case's next move.
  claim every puzzle: Puzzle {
    match cleared {
      some(earlier) => if notes == Notebook.blank(puzzle) and earlier.is_playable(puzzle) {
        if @notes(id, puzzle) returns _ { @cleared(id, puzzle) == earlier }
      }
      none => @cleared(id, puzzle) is none
    }
  }

  claim @entries.size <= max(200, (old @entries).size)

  // No other case's notes are changed, and none are lost until the casebook is full.
  claim every entry in @entries { entry.id == id or (old @entries).has(entry) }
  claim every entry in old @entries {
    entry.id == id
      or @entries.has(entry)
      or (@entries.size >= 200 and (old @entries).first_where(other => other.id != id) == entry)
  }

  // The others stay in the order that they were played, so the next to go is the oldest too.
  spec others = (old @entries).filter(entry => entry.id != id)
  claim @entries[..@entries.size - 1] == others[if others.size < 200 { 0 } else { 1 }..]

  @entries.retain(entry => entry.id != id)
  @entries.push(Entry { id, notes, cleared })
  if @entries.size > max_entries { _ = @entries.remove(0) }
}

// Saved text may have been written by hand or by another version, so notes that don't suit the case
// are ignored.
pub fn Casebook.notes(self, id: CaseId, puzzle: Puzzle) -> Notebook {
  claim never panics
  claim result.is_playable(puzzle)
  claim if any entry in @entries { entry.id == id and entry.notes.is_playable(puzzle) } {
    any entry in @entries { entry.id == id and entry.notes == result }
  } else {
    result.marks.is_empty()
      and result.crossings.is_empty()
      and every stretch, clue in puzzle.clues { result.visits[stretch] == clue.given }
  }

  for entry in @entries {
    if entry.id == id and entry.notes.suits(puzzle) { return entry.notes }
  }

  Notebook.blank(puzzle)
}

// What starting over cleared in this case, if that can still be undone.
pub fn Casebook.cleared(self, id: CaseId, puzzle: Puzzle) -> Notebook? {
  claim never panics

  // Bringing it back can't overwrite any work, or give this case another's notes.
  claim if result is some(earlier) {
    @notes(id, puzzle) == Notebook.blank(puzzle)
      and earlier.is_playable(puzzle)
      and any entry in @entries { entry.id == id and entry.cleared == earlier }
  }

  claim if result is none and @notes(id, puzzle) == Notebook.blank(puzzle) {
    every entry in @entries {
      if entry.id == id and entry.cleared is some(earlier) { not earlier.is_playable(puzzle) }
    }
  }

  if @notes(id, puzzle) != Notebook.blank(puzzle) { return none }
  for entry in @entries {
    if entry.id == id and entry.cleared is some(earlier) and earlier.suits(puzzle) {
      return earlier
    }
  }

  none
}

pub fn Casebook.latest(self) -> CaseId { @entries.last()?.id else @latest_at(:mild) }

pub fn Casebook.latest_at(self, level: Level) -> CaseId {
  @entries.last_where(entry => entry.id.level == level)?.id else CaseId { level, number: 1 }
}
