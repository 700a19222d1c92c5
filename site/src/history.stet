// When Undo and Redo work, and what they bring back. Every change to the notes is saved from here.
//
// Each tab keeps its own steps, until it's reloaded. They only apply while the open case is as the
// tab left it, since otherwise they'd overwrite another case's notes, or another tab's work. A
// Start over is also saved with its case. So where a tab's steps don't apply, it can still undo
// that.
import extra/undo { History }
import ./address
import ./game
import ./inquiry
import ./rules/level { CaseId }
import ./rules/notebook { Notebook }
import ./saves

// The notes after a move. If that was Start over, `cleared` has the notes from before it, so that
// coming back to this step saves those again.
data Step { notes: Notebook, cleared: Notebook? = none }

var steps = History<Step>.new()
var last_saved: (CaseId, Step)? = none

// Equal notes aren't enough if they're blank, since another tab may have done some work and then
// started over. It's that work which Undo has to bring back.
live steps_apply = @last_saved is some((id, left))
  and id == address.id
  and left.notes == game.notes
  and (game.cleared is none or game.cleared == left.cleared)

pub live can_undo = if @steps_apply { @steps.can_undo() } else { game.cleared is not none }
pub live can_redo = @steps_apply and @steps.can_redo()

pub fn undo() {
  saves.catch_up()
  if not @can_undo { return }
  replace_stale_steps()
  var step = current_step()
  if @steps.undo(edit step) { save(step) }
}

pub fn redo() {
  saves.catch_up()
  if not @can_redo { return }
  var step = current_step()
  if @steps.redo(edit step) { save(step) }
}

pub fn start_over() {
  saves.catch_up()
  add_step(Step { notes: Notebook.blank(game.puzzle), cleared: game.notes })
}

// The caller catches up with other tabs first, and makes its move on the notes that it then finds.
pub fn add_move(notes: Notebook) { add_step(Step { notes }) }

// A press that leaves the notes as they were isn't a move, so there's nothing to save or undo.
fn add_step(step: Step) {
  if step.notes == game.notes { return }
  replace_stale_steps()
  @steps.record(current_step())
  save(step)
}

// Steps that don't apply give way to the case's saved Start over, if it has one. That waits for a
// change to the notes, since until then they could come to apply again.
fn replace_stale_steps() {
  if @steps_apply { return }
  @steps.clear()
  if game.cleared is some(earlier) { @steps.record(Step { notes: earlier }) }
}

fn current_step() -> Step {
  if @steps_apply and @last_saved is some((_, left)) { return copy left }
  Step { notes: game.notes, cleared: game.cleared }
}

fn save(step: Step) {
  // Such notes would read back as blank, so a bug in a view could wipe out the player's work.
  if not step.notes.suits(game.puzzle) { panic("a move left notes that don't suit the case") }
  id = address.id
  inquiry.end()
  @last_saved = (id, step)
  saves.casebook.change(it => it.keep(id, step.notes, cleared: step.cleared))
}
