// What the player has written down about a case. The moves, and all else that's done with notes,
// are in notebook/, with a file for each subject.
import json { Json }
import ./bounds { Bounds, Span, supposing }
import ./clues { Answer, Clue }
import ./dial { Degrees, Limit, Person, Range, dial_max, dial_min }
import ./puzzle { Puzzle }

part notebook/marks, notebook/visits, notebook/crossing_off
part notebook/playable, notebook/checking, notebook/solved

pub table Relation | words: Str | title: Str {
  exactly          | "exactly"  | "Exactly"
  at_least         | "at least" | "At least"
  at_most          | "at most"  | "At most"
}

pub Relation is Json

// A note such as "Ada's lowest is at most 21".
pub data Mark is Json { limit: Limit, relation: Relation, degrees: Degrees }

// A note that this person didn't pass in this stretch.
pub data Crossing is Json { stretch: Size, person: Person }

pub type Notebook {
  pub readonly marks: List<Mark>,
  // For each stretch, this has the person who has been put in each visit.
  pub readonly visits: List<List<Person?>>,
  pub readonly crossings: List<Crossing> = [],
}

pub Notebook is Json

pub fn Notebook.blank(puzzle: Puzzle) -> Notebook {
  claim result.is_playable(puzzle) and result.marks.is_empty() and result.crossings.is_empty()
  claim every stretch, clue in puzzle.clues { result.visits[stretch] == clue.given }

  Notebook { marks: [], visits: puzzle.clues.map(clue => clue.given) }
}
