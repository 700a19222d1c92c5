// The case that's open, and the player's work on it.
import ./address
import ./cast { cast_of }
import ./rules/casebook { Entry }
import ./rules/hints { next_hint }
import ./rules/notebook { Notebook }
import ./rules/setter { set_case }
import ./rules/trace { Trace }
import ./saves
import ./wording { Wording }

pub live level = address.id.level
pub live puzzle = set_case(address.id)
pub live coworkers = cast_of(address.id)
pub live names: List<Text> = @coworkers.map(coworker => copy coworker.first_name)
pub live wording = Wording { level: @level, names: @names, clues: @puzzle.clues }

pub live notes = saves.casebook.value.notes(address.id, @puzzle)
pub live known = @notes.known(@puzzle.headcount())

pub live traces = List.filled_by(@puzzle.clues.size, stretch => {
  Trace(@puzzle.clues[stretch], @notes.visits[stretch], @known)
})

pub live is_solved = @notes.solves(@puzzle)
pub live is_blank = @notes == Notebook.blank(@puzzle)

// What Start over cleared, if that was the last move in this case.
pub live cleared = saves.casebook.value.cleared(address.id, @puzzle)
live open_entry = Entry { id: address.id, notes: @notes, cleared: @cleared }

// The case and the notes for which a hint has been asked since the last move.
var hinted: Entry? = none
pub live hint = if @hinted == @open_entry { next_hint(@puzzle, @notes) } else { none }
pub live hint_working = @hint?.working(@puzzle.clues, @known)

pub fn ask_for_hint() { @hinted = @open_entry }
pub fn forget_hint() { @hinted = none }

pub fn show_hinted_day() {
  if @hint is some(hint) and hint.stretch() is some(stretch) {
    Window.scroll_into_view("day-{@level.day_of(stretch)}")
  }
}
