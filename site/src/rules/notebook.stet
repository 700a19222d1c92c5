// What the player has written down about a case.
import json { Json }
import ./bounds { Bounds, Span, supposing }
import ./clues { Answer, Clue }
import ./dial { Degrees, Limit, Person, Range, dial_max, dial_min }
import ./puzzle { Puzzle }

pub table Relation | words: Str | title: Str {
  exactly          | "exactly"  | "Exactly"
  at_least         | "at least" | "At least"
  at_most          | "at most"  | "At most"
}

pub Relation is Json

// A note such as "Ana's lowest is at most 21".
pub data Mark is Json { limit: Limit, relation: Relation, degrees: Degrees }

// Whether the mark would be true if its limit had this value.
pub spec fn Mark.holds_at(self, value: Degrees) -> Bool {
  match @relation {
    :exactly => value == @degrees
    :at_least => value >= @degrees
    :at_most => value <= @degrees
  }
}

pub spec fn Mark.is_true_of(self, range: Range) -> Bool {
  @holds_at(if @limit.end == :low { range.low } else { range.high })
}

pub fn Mark.span(self) -> Span {
  claim every degrees: Degrees { result.has(degrees) == @holds_at(degrees) }

  match @relation {
    :exactly => Span.only(@degrees)
    :at_least => Span { least: @degrees, most: dial_max }
    :at_most => Span { least: dial_min, most: @degrees }
  }
}

// A new mark replaces one of the same kind, and any that couldn't be true along with it.
fn Mark.replaces(self, earlier: Mark) -> Bool {
  if earlier.limit.person != @limit.person { return false }
  if earlier.limit == @limit and earlier.relation == @relation { return true }
  not Bounds {}.within(earlier.limit.end, earlier.span()).within(@limit.end, @span()).is_possible()
}

// A note that this person didn't pass in this stretch.
pub data Crossing is Json { stretch: Size, person: Person }

pub type Notebook {
  pub readonly marks: List<Mark>,
  // For each stretch, this has the person who has been put in each visit.
  pub readonly visits: List<List<Person?>>,
  pub readonly crossings: List<Crossing> = [],
}

pub Notebook is Json

// What every player's notes are like. Notes that aren't so are ignored when they're read back, so
// each move claims to keep this.
pub spec fn Notebook.is_playable(self, puzzle: Puzzle) -> Bool {
  could_all_be_true(@marks, puzzle.headcount())
    and @visits.size == puzzle.clues.size
    and every stretch, clue in puzzle.clues { respects(@visits[stretch], clue, puzzle.headcount()) }
    and @crossings.all_distinct(crossing => crossing)
    and every crossing in @crossings { @could_have_made(crossing, puzzle) }
}

// The person is on their stretch's list and in none of its visits, and enough of that list are
// left.
spec fn Notebook.could_have_made(self, crossing: Crossing, puzzle: Puzzle) -> Bool {
  stretch = crossing.stretch
  clue = puzzle.clues.get(stretch) else return false
  listed = clue.unaccounted(puzzle.headcount())
  listed.has(crossing.person)
    and not @visits[stretch].has(crossing.person)
    and listed.count(person => not @crossings.has(Crossing { stretch, person })) >= clue.unseen()
}

spec fn could_all_be_true(marks: [Mark], headcount: Size) -> Bool {
  marks.all(mark => mark.limit.person < headcount) and every person in 0..headcount {
    any range: Range { leave_open(marks, person, range) }
  }
}

// Whether all the marks on this person would be true if this were their range.
pub spec fn leave_open(marks: [Mark], person: Int, range: Range) -> Bool {
  every mark in marks { mark.limit.person != person or mark.is_true_of(range) }
}

// The given visits are as they were given, the others hold only people who are on offer, and nobody
// is there twice.
spec fn respects(visits: [Person?], clue: Clue, headcount: Size) -> Bool {
  visits.size == clue.given.size
    and (every turn, given in clue.given { given is none or visits[turn] == given })
    and every turn, visitor in visits {
      if visitor is some(person) {
        (clue.given[turn] == person or clue.offers(person, headcount))
          and every other in 0..visits.size { other == turn or visits[other] != person }
      }
    }
}

pub fn Notebook.blank(puzzle: Puzzle) -> Notebook {
  claim result.is_playable(puzzle) and result.marks.is_empty() and result.crossings.is_empty()
  claim every stretch, clue in puzzle.clues { result.visits[stretch] == clue.given }

  Notebook { marks: [], visits: puzzle.clues.map(clue => clue.given) }
}

// Whether a player could have written these notes about this case.
pub fn Notebook.suits(self, puzzle: Puzzle) -> Bool {
  claim result == @is_playable(puzzle)

  headcount = puzzle.headcount()
  @marks.all(mark => mark.limit.person < headcount)
    and @known(headcount).all(bounds => bounds.is_possible())
    and @visits.size == puzzle.clues.size
    and every stretch, clue in puzzle.clues { visits_suit(@visits[stretch], clue, headcount) }
    and are_distinct(@crossings)
    and @crossings.all(crossing => @crossing_suits(crossing, puzzle))
}

fn are_distinct(crossings: [Crossing]) -> Bool {
  claim result == crossings.all_distinct(crossing => crossing)

  every at, crossing in crossings { not crossings[..at].has(crossing) }
}

fn Notebook.crossing_suits(self, crossing: Crossing, puzzle: Puzzle) -> Bool {
  claim if @visits.size == puzzle.clues.size { result == @could_have_made(crossing, puzzle) }

  (stretch, person) = (crossing.stretch, crossing.person)
  stretch < puzzle.clues.size
    and puzzle.clues[stretch].unaccounted(puzzle.headcount()).has(person)
    and not @visits[stretch].has(person)
    and @spare(puzzle, stretch) >= 0
}

fn visits_suit(visits: [Person?], clue: Clue, headcount: Size) -> Bool {
  claim result == respects(visits, clue, headcount)

  choices = clue.choices(headcount)
  visits.size == clue.given.size and has_no_repeats(visits) and every turn, given in clue.given {
    visits[turn] == given
      or (given is none and visits[turn] is some(person) and choices.has(person))
  }
}

fn has_no_repeats(visits: [Person?]) -> Bool {
  claim result == every turn in 0..visits.size {
    every other in 0..visits.size {
      visits[turn] is none or other == turn or visits[other] != visits[turn]
    }
  }

  every turn, visitor in visits { visitor is none or not visits[..turn].has(visitor) }
}

pub fn Notebook.write(edit self, mark: Mark) {
  claim @marks.has(mark) and @visits == old @visits and @crossings == old @crossings
  claim @disturbs_only_rivals(old self, mark)
  claim every other in old @marks {
    if other.limit.person != mark.limit.person { @marks.has(other) }
  }

  claim every puzzle: Puzzle {
    if (old self).is_playable(puzzle) and mark.limit.person < puzzle.headcount() {
      @is_playable(puzzle)
    }
  }

  @marks.retain(earlier => not mark.replaces(earlier))
  @marks.push(mark)
  prove every range: Range {
    if leave_open(old @marks, mark.limit.person, range) {
      leave_open(@marks, mark.limit.person, mark.nearest(range))
    }
  }
}

// No other mark has been added. One has only gone if it was of the same kind, or if no range could
// make both true.
pub spec fn Notebook.disturbs_only_rivals(self, earlier: Notebook, mark: Mark) -> Bool {
  (every other in @marks { other == mark or earlier.marks.has(other) })
    and every other in earlier.marks {
      @marks.has(other)
        or (other.limit == mark.limit and other.relation == mark.relation)
        or (other.limit.person == mark.limit.person
          and every range: Range { not (mark.is_true_of(range) and other.is_true_of(range)) })
    }
}

// The range that's most like this one, of those that the mark is true of.
spec fn Mark.nearest(self, range: Range) -> Range {
  value = range.at(@limit.end)
  moved = if @holds_at(value) { value } else { @degrees }
  match @limit.end {
    :low => Range { low: moved, high: max(moved, range.high) }
    :high => Range { low: min(moved, range.low), high: moved }
  }
}

pub fn Notebook.erase(edit self, mark: Mark) {
  claim @visits == old @visits and @crossings == old @crossings
  claim every other: Mark {
    @marks.has(other) == (other != mark and (old @marks).has(other))
  }

  claim every puzzle: Puzzle {
    if (old self).is_playable(puzzle) { @is_playable(puzzle) }
  }

  @marks.retain(other => other != mark)
}

pub fn Notebook.toggle(edit self, mark: Mark) {
  claim @marks.has(mark) != (old @marks).has(mark) and @visits == old @visits
  claim @crossings == old @crossings
  claim @disturbs_only_rivals(old self, mark)
  claim every other in old @marks {
    if other.limit.person != mark.limit.person { @marks.has(other) }
  }

  claim every puzzle: Puzzle {
    if (old self).is_playable(puzzle) and mark.limit.person < puzzle.headcount() {
      @is_playable(puzzle)
    }
  }

  if @marks.has(mark) { @erase(mark) } else { @write(mark) }
}

// Fills in a visit, or empties it. Someone who's already in this stretch swaps places. Someone
// who's crossed off is refused, since a tab that missed a save may still offer them.
pub fn Notebook.place(edit self, stretch: Size, turn: Size, visitor: Person?) {
  spec was_there = (old @visits)[stretch]
  claim @changes_only(old self, stretch)
  claim if visitor is some(person) and @is_crossed_off(stretch, person) {
    @visits == old @visits
  } else {
    @visits[stretch][turn] == visitor
  }

  claim every other, stayer in was_there {
    other == turn
      or @visits[stretch][other] == stayer
      or (visitor is not none and stayer == visitor and @visits[stretch][other] == was_there[turn])
  }

  claim every puzzle: Puzzle {
    if (old self).is_playable(puzzle) and is_offered(puzzle, stretch, turn, visitor) {
      @is_playable(puzzle)
    }
  }

  displaced = @visits[stretch][turn]
  if visitor is some(person) and @is_crossed_off(stretch, person) { return }
  edit visits = @visits[stretch]
  if visitor is not none and visits.find(visitor) is some(was) { visits[was] = displaced }
  visits[turn] = visitor
}

// Whether the visit has a menu, with this choice on it.
pub spec fn is_offered(puzzle: Puzzle, stretch: Size, turn: Size, visitor: Person?) -> Bool {
  clue = puzzle.clues[stretch]
  clue.given[turn] is none
    and if visitor is some(person) { clue.offers(person, puzzle.headcount()) }
}

pub spec fn Notebook.changes_only(self, earlier: Notebook, stretch: Size) -> Bool {
  @marks == earlier.marks
    and @crossings == earlier.crossings
    and @visits.size == earlier.visits.size
    and every other, visits in earlier.visits {
      if other == stretch { @visits[other].size == visits.size } else { @visits[other] == visits }
    }
}

// Takes someone who was seen out of the stretch, or else puts them in its first empty visit. If
// there's none, they replace the last person who's only a guess.
pub fn Notebook.toggle_visitor(edit self, stretch: Size, clue: Clue, person: Person) {
  spec was_there = (old @visits)[stretch]
  claim @changes_only(old self, stretch)

  // Nobody else loses their place, unless they're only a guess and there's no other room.
  claim every turn, visitor in was_there {
    if visitor is some(other) and other != person and @visits[stretch][turn] != other {
      not clue.seen.has(other)
        and not clue.given.has(other)
        and not was_there.has(none)
        and not was_there.has(person)
    }
  }

  claim every puzzle: Puzzle {
    if (old self).is_playable(puzzle) and clue == puzzle.clues[stretch] and clue.seen.has(person) {
      @is_playable(puzzle) and @visits[stretch].has(person) != was_there.has(person)
    }
  }

  visits = @visits[stretch]
  if visits.find(person) is some(turn) { return @place(stretch, turn, none) }
  guess = visits.find_last_where(visitor => {
    visitor is some(other) and not clue.seen.has(other) and not clue.given.has(other)
  })

  prove every puzzle: Puzzle {
    if @is_playable(puzzle) and clue == puzzle.clues[stretch] and clue.seen.has(person) {
      clue.offers(person, puzzle.headcount()) and (visits.has(none) or guess is not none)
    }
  } by {
    prove puzzle.answer.lineups[stretch].has(person)
    if guess is none and not visits.has(none) {
      holds_everyone(visits, puzzle.answer.lineups[stretch])
    }
  }

  if (visits.find(none) else guess) is some(turn) { @place(stretch, turn, person) }
}

// If every visit holds a different one of the real visitors, then they're all there.
proof fn holds_everyone(visits: [Person?], lineup: [Person]) {
  require visits.size == lineup.size and visits.all_distinct(visitor => visitor)
  require every visitor in visits { visitor is some(person) and lineup.has(person) }
  claim every person in lineup { visits.has(person) }

  pigeonhole(visits, visitor => visitor else 0, lineup)
}

pub fn Notebook.is_crossed_off(self, stretch: Size, person: Person) -> Bool {
  @crossings.has(Crossing { stretch, person })
}

// How many more people can be crossed off in this stretch.
pub fn Notebook.spare(self, puzzle: Puzzle, stretch: Size) -> Int {
  clue = puzzle.clues[stretch]
  listed = clue.unaccounted(puzzle.headcount())
  listed.count(person => not @is_crossed_off(stretch, person)) - clue.unseen()
}

pub fn Notebook.bring_back(edit self, stretch: Size, person: Person) {
  claim @marks == old @marks and @visits == old @visits
  claim every other: Crossing {
    @crossings.has(other) == (other != Crossing { stretch, person } and (old @crossings).has(other))
  }

  claim every puzzle: Puzzle {
    if (old self).is_playable(puzzle) { @is_playable(puzzle) }
  }

  @crossings.retain(other => other != Crossing { stretch, person })
}

// Brings someone back, or else crosses them off and empties their visit. That's refused if there's
// nobody to spare.
pub fn Notebook.toggle_crossing(edit self, puzzle: Puzzle, stretch: Size, person: Person) {
  claim @is_crossed_off(stretch, person)
    == (not (old self).is_crossed_off(stretch, person) and (old self).spare(puzzle, stretch) > 0)

  // No mark changes, nobody else is crossed off or brought back, and no other stretch changes.
  claim @marks == old @marks and @visits.size == (old @visits).size
  claim every other: Crossing {
    other == Crossing { stretch, person } or @crossings.has(other) == (old @crossings).has(other)
  }

  claim every other, visits in old @visits { other == stretch or @visits[other] == visits }

  // The only visit that changes is that of someone who has just been crossed off, which is emptied.
  claim if (old self).is_playable(puzzle) {
    every turn, visitor in (old @visits)[stretch] {
      @visits[stretch][turn]
        == if visitor == person and @is_crossed_off(stretch, person) { none } else { visitor }
    }
  }

  claim if (old self).is_playable(puzzle)
      and puzzle.clues[stretch].unaccounted(puzzle.headcount()).has(person) {
    @is_playable(puzzle)
  }

  if @is_crossed_off(stretch, person) { return @bring_back(stretch, person) }
  if @spare(puzzle, stretch) <= 0 { return }
  if @visits[stretch].find(person) is some(turn) { @place(stretch, turn, none) }
  @crossings.push(Crossing { stretch, person })
  prove every other in 0..puzzle.clues.size {
    @spare(puzzle, other) >= (old self).spare(puzzle, other) - Int(other == stretch)
  } by {
    costs_one_spare(old self, self, puzzle, Crossing { stretch, person }, other)
  }
}

// A crossing leaves its own stretch at most one fewer to spare, and the others as many as before.
proof fn costs_one_spare(
  earlier: Notebook,
  later: Notebook,
  puzzle: Puzzle,
  added: Crossing,
  stretch: Size,
) {
  require later.crossings == earlier.crossings + [added] and stretch < puzzle.clues.size
  claim later.spare(puzzle, stretch)
    >= earlier.spare(puzzle, stretch) - Int(stretch == added.stretch)

  listed = puzzle.clues[stretch].unaccounted(puzzle.headcount())
  if stretch == added.stretch and listed.find(added.person) is some(at) {
    count_differs_at(
      listed,
      at,
      person => not earlier.is_crossed_off(stretch, person),
      person => not later.is_crossed_off(stretch, person),
    )
  } else {
    count_same(
      listed,
      person => not earlier.is_crossed_off(stretch, person),
      person => not later.is_crossed_off(stretch, person),
    )
  }
}

// What the marks say of each person's range.
pub fn Notebook.known(self, headcount: Size) -> List<Bounds> {
  claim result.size == headcount
  claim every person, bounds in result {
    every range: Range { bounds.admits(range) == leave_open(@marks, person, range) }
  }

  var known = List.filled(headcount, Bounds {})
  for mark in @marks { known = supposing(known, mark.limit, mark.span()) }
  known
}

pub spec fn Notebook.has_right_ranges(self, truth: Answer) -> Bool {
  every person, real in truth.ranges {
    every range: Range { leave_open(@marks, person, range) == (range == real) }
  }
}

pub spec fn Notebook.has_right_visits(self, truth: Answer) -> Bool {
  every stretch, lineup in truth.lineups {
    every turn, person in lineup { @visits[stretch][turn] == person }
  }
}

// Returns none while anything is left to fill in.
fn Notebook.answer(self, headcount: Size) -> Answer? {
  known = @known(headcount)
  if not known.all(bounds => bounds.is_exact()) { return none }
  if @visits.any(visits => visits.has(none)) { return none }
  Answer {
    ranges: known.map(bounds => bounds.coldest),
    lineups: @visits.map(visits => visits.filter_map(visitor => visitor)),
  }
}

// A case is solved once every visit is right, and the marks leave each person just their real
// range.
pub fn Notebook.solves(self, puzzle: Puzzle) -> Bool {
  claim if @is_playable(puzzle) {
    result == (@has_right_ranges(puzzle.answer) and @has_right_visits(puzzle.answer))
  }

  @answer(puzzle.headcount()) == puzzle.answer
}
