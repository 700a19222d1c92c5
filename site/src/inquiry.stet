// How far the player has looked into the open hint. None of this is saved, or is in their notes.
import ./game

pub var is_open = false

// A hint can go and come back without a move in this tab, as when another tab undoes its own.
task close_with_hint {
  run while game.hint is none

  close()
}

pub fn toggle_working() {
  if @is_open { close() } else { @is_open = true }
}

fn close() { @is_open = false }
