// The moves that write in the player's notes. history.stet has Undo, Redo and Start over.
import ./game
import ./history
import ./inquiry
import ./rules/dial { Person }
import ./rules/notebook { Mark, Notebook }
import ./saves

pub fn toggle_mark(mark: Mark) { make_move((edit draft) => draft.toggle(mark)) }

pub fn place(stretch: Size, turn: Size, visitor: Person?) {
  make_move((edit draft) => draft.place(stretch, turn, visitor))
}

pub fn toggle_visitor(stretch: Size, person: Person) {
  clue = game.puzzle.clues[stretch]
  make_move((edit draft) => draft.toggle_visitor(stretch, clue, person))
}

pub fn toggle_crossing(stretch: Size, person: Person) {
  make_move((edit draft) => draft.toggle_crossing(game.puzzle, stretch, person))
}

pub fn follow_hint() {
  // The hint is read inside the move, since it goes if newer notes turn up.
  make_move((edit draft) => if inquiry.hint is some(advice) { advice.apply(edit draft) })
}

fn make_move(change: fn(edit Notebook)) {
  saves.catch_up()
  was_solved = game.is_solved
  var draft = copy game.notes
  change(edit draft)
  history.add_move(draft)
  if game.is_solved and not was_solved { Window.focus("finale") }
}
