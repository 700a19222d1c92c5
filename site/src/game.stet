// The case that's open, and the player's work on it.
import ./cast { cast_of }
import ./rules/dial { Limit, Person }
import ./rules/level { CaseId }
import ./rules/notebook { Mark, Notebook }
import ./rules/setter { set_case }
import ./rules/trace { Trace }

pub live id = CaseId { level: :mild, number: 1 }
pub live puzzle = set_case(@id)
pub live coworkers = cast_of(@id)

pub var notes = Notebook.blank(@puzzle)

pub live known = @notes.known(@puzzle.headcount())

pub live traces = List.filled_by(@puzzle.clues.size, stretch => {
  Trace(@puzzle.clues[stretch], @notes.visits[stretch], @known)
})

pub fn name(person: Person) -> Text { @coworkers[person].first_name }
pub fn limit_name(limit: Limit) -> Text { "{name(limit.person)}’s {limit.end.word}" }

pub fn toggle_mark(mark: Mark) { @notes.toggle(mark) }

pub fn place(stretch: Size, turn: Size, visitor: Person?) { @notes.place(stretch, turn, visitor) }

pub fn toggle_visitor(stretch: Size, person: Person) {
  @notes.toggle_visitor(stretch, @puzzle.clues[stretch], person)
}
