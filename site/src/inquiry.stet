// The open hint, and how far the player has gone into it. None of this is saved, or is in their
// notes.
import page
import ./address
import ./game
import ./rules/dial { Lineup }
import ./rules/hints { next_hint }
import ./rules/level { CaseId }
import ./rules/notebook { Notebook }
import ./rules/trace { Trace }

// A hint shows only for what it was asked about. `cleared` tells blank notes from those that
// another tab has since worked on and cleared.
data Subject { id: CaseId, notes: Notebook, cleared: Notebook? }

// Hint, Tell me and Why? each lead to one of these. The order is that of the pressed line.
type Stage = nudge | spelled_out | working(order: Lineup?)

var asked_about: Subject? = none
var stage = Stage.nudge

// Whether the focus is on Why? or a line, and so would be lost with them.
var has_focus = false

live subject = Subject { id: address.id, notes: game.notes, cleared: game.cleared }
pub live hint = if @asked_about == @subject { next_hint(game.puzzle, game.notes) } else { none }
pub live working = @hint?.working(game.puzzle.clues, game.known)

pub live is_spelled_out = @stage is not :nudge
pub live shows_working = @stage is :working(_)

// The order that's being looked at, and the stretch that shows it in place of the player's visits.
pub live order: Lineup? = if @stage is :working(pressed) { pressed } else { none }
pub live stretch = if @order is none { none } else { @hint?.stretch() }

// What the week draws. The game's own traces stay those of the notes.
pub live traces = List.filled_by(game.traces.size, each_stretch => {
  if @stretch == each_stretch and @order is some(order) {
    Trace(game.puzzle.clues[each_stretch], order.map(person => some(person)), game.known)
  } else {
    copy game.traces[each_stretch]
  }
})

// Without a move in this tab, a hint can go and come back. It comes back as a nudge if the player
// has been to another case, and with its working closed if another tab has undone a move.
task put_away {
  run while @hint is none
  restart on address.id

  if @asked_about?.id != address.id {
    @stage = :nudge
  } else if @shows_working {
    @stage = :spelled_out
  }

  if @has_focus {
    Window.focus(if game.is_solved { "finale" } else { "hint-button" })
  }

  @has_focus = false
}

pub fn ask() { (@asked_about, @stage) = (@subject, :nudge) }
pub fn spell_out() { @stage = :spelled_out }

pub fn toggle_working() {
  @stage = if @shows_working { :spelled_out } else { :working(none) }
}

pub fn toggle_order(pressed: Lineup) {
  @stage = :working(if @order == pressed { none } else { pressed })
}

// Any change that this tab makes to the notes ends the hint for good, even if it's undone.
pub fn end() { @asked_about = none }

// This is for each time that the focus arrives. It also leaves when the player goes to another tab.
pub fn note_focus() { @has_focus = page.exists(".why:focus-within") }
