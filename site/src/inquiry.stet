// How far the player has looked into the open hint. None of this is saved, or is in their notes.
import page
import ./game
import ./rules/dial { Lineup }
import ./rules/trace { Trace }

pub var is_open = false

// Whether the focus is on Why? or a line, and so would be lost with them.
var has_focus = false

// The order whose line is pressed, and the stretch that shows it in place of the player's visits.
pub var order: Lineup? = none
pub live stretch = if @order is none { none } else { game.hint?.stretch() }

// What the week draws. The game's own traces stay those of the notes.
pub live traces = List.filled_by(game.traces.size, each_stretch => {
  if @stretch == each_stretch and @order is some(order) {
    Trace(game.puzzle.clues[each_stretch], order.map(person => some(person)), game.known)
  } else {
    copy game.traces[each_stretch]
  }
})

// A hint can go and come back without a move in this tab, as when another tab undoes its own.
task close_with_hint {
  run while game.hint is none

  close()
  if @has_focus {
    Window.focus(if game.is_solved { "finale" } else { "hint-button" })
  }

  @has_focus = false
}

// This is for each time that the focus arrives. It also leaves when the player goes to another tab.
pub fn note_focus() { @has_focus = page.exists(".why:focus-within") }

pub fn toggle_working() {
  if @is_open { close() } else { @is_open = true }
}

pub fn toggle_order(pressed: Lineup) {
  @order = if @order == pressed { none } else { pressed }
}

fn close() {
  @is_open = false
  @order = none
}
