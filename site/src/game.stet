// The open case, the player's notes on it, and what follows from those. Nothing here changes them.
import ./address
import ./cast { cast_of }
import ./rules/notebook { Notebook }
import ./rules/setter { set_case }
import ./rules/trace { Trace }
import ./saves
import ./wording { Wording }

pub live level = address.id.level
pub live puzzle = set_case(address.id)
pub live coworkers = cast_of(address.id)
pub live names: List<Text> = @coworkers.map(coworker => copy coworker.first_name)
pub live wording = Wording { level: @level, names: @names, clues: @puzzle.clues }

pub live notes = saves.casebook.value.notes(address.id, @puzzle)
pub live known = @notes.known(@puzzle.headcount())

pub live traces = List.filled_by(@puzzle.clues.size, stretch => {
  Trace(@puzzle.clues[stretch], @notes.visits[stretch], @known)
})

pub live is_solved = @notes.solves(@puzzle)
pub live is_blank = @notes == Notebook.blank(@puzzle)

// What Start over cleared, if that was the last move in this case.
pub live cleared = saves.casebook.value.cleared(address.id, @puzzle)
