// What the player has written down about a case.
import json { Json }
import ./bounds { Bounds, Span, supposing }
import ./clues { Answer, Clue }
import ./dial { Degrees, Limit, Person, dial_max, dial_min }
import ./puzzle { Puzzle }

pub table Relation | words: Str | title: Str {
  exactly          | "exactly"  | "Exactly"
  at_least         | "at least" | "At least"
  at_most          | "at most"  | "At most"
}

pub Relation is Json

// A note such as "Ana's lowest is at most 21".
pub data Mark is Json { limit: Limit, relation: Relation, degrees: Degrees }

pub fn Mark.span(self) -> Span {
  match @relation {
    :exactly => Span.only(@degrees)
    :at_least => Span { least: @degrees, most: dial_max }
    :at_most => Span { least: dial_min, most: @degrees }
  }
}

// A new mark replaces one of the same kind, and any that couldn't be true along with it.
fn Mark.replaces(self, earlier: Mark) -> Bool {
  if earlier.limit.person != @limit.person { return false }
  if earlier.limit == @limit and earlier.relation == @relation { return true }
  not Bounds {}.within(earlier.limit.end, earlier.span()).within(@limit.end, @span()).is_possible()
}

pub type Notebook {
  pub readonly marks: List<Mark>,
  // For each stretch, this has the person who has been put in each visit.
  pub readonly visits: List<List<Person?>>,
}

pub Notebook is Json

pub fn Notebook.blank(puzzle: Puzzle) -> Notebook {
  Notebook { marks: [], visits: puzzle.clues.map(clue => clue.given) }
}

// Whether a player could have written these notes about this case.
pub fn Notebook.suits(self, puzzle: Puzzle) -> Bool {
  headcount = puzzle.headcount()
  @marks.all(mark => mark.limit.person < headcount)
    and @known(headcount).all(bounds => bounds.is_possible())
    and @visits.size == puzzle.clues.size
    and every stretch, clue in puzzle.clues { visits_suit(@visits[stretch], clue, headcount) }
}

fn visits_suit(visits: [Person?], clue: Clue, headcount: Size) -> Bool {
  choices = clue.choices(headcount)
  visits.size == clue.given.size and has_no_repeats(visits) and every turn, given in clue.given {
    visits[turn] == given
      or (given is none and visits[turn] is some(person) and choices.has(person))
  }
}

fn has_no_repeats(visits: [Person?]) -> Bool {
  every turn, visitor in visits {
    every earlier in 0..turn { visitor is none or visits[earlier] != visitor }
  }
}

pub fn Notebook.write(edit self, mark: Mark) {
  claim @marks.has(mark) and @visits == old @visits
  claim every other in old @marks {
    if other.limit.person != mark.limit.person { @marks.has(other) }
  }

  @marks.retain(earlier => not mark.replaces(earlier))
  @marks.push(mark)
}

pub fn Notebook.erase(edit self, mark: Mark) { @marks.retain(other => other != mark) }

pub fn Notebook.toggle(edit self, mark: Mark) {
  if @marks.has(mark) { @erase(mark) } else { @write(mark) }
}

// Fills in a visit, or empties it. Someone who's already in this stretch swaps places.
pub fn Notebook.place(edit self, stretch: Size, turn: Size, visitor: Person?) {
  edit visits = @visits[stretch]
  if visitor is not none and visits.find(visitor) is some(was) { visits[was] = visits[turn] }
  visits[turn] = visitor
}

// Takes someone who was seen out of the stretch, or else puts them in its first empty visit. If
// there's none, they replace the last person who's only a guess.
pub fn Notebook.toggle_visitor(edit self, stretch: Size, clue: Clue, person: Person) {
  visits = @visits[stretch]
  if visits.find(person) is some(turn) { return @place(stretch, turn, none) }
  guess = visits.find_last_where(visitor => {
    visitor is some(other) and not clue.seen.has(other) and not clue.given.has(other)
  })

  if (visits.find(none) else guess) is some(turn) { @place(stretch, turn, person) }
}

// What the marks say of each person's range.
pub fn Notebook.known(self, headcount: Size) -> List<Bounds> {
  var known = List.filled(headcount, Bounds {})
  for mark in @marks { known = supposing(known, mark.limit, mark.span()) }
  known
}

// Returns none while anything is left to fill in.
fn Notebook.answer(self, headcount: Size) -> Answer? {
  known = @known(headcount)
  if not known.all(bounds => bounds.is_exact()) { return none }
  if @visits.any(visits => visits.has(none)) { return none }
  Answer {
    ranges: known.map(bounds => bounds.coldest),
    lineups: @visits.map(visits => visits.filter_map(visitor => visitor)),
  }
}

pub fn Notebook.solves(self, puzzle: Puzzle) -> Bool {
  @answer(puzzle.headcount()) == puzzle.answer
}
