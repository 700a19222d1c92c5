// Keeps a pressed degree where it is on the screen. Its move can add or remove objections and end a
// hint, all of which come before it in the page.
import page
import ./address
import ./game

// Where there's too little to scroll, these pixels make up for it. One is room above the suspects,
// and the other is how far the page has to be able to scroll.
pub var gap = 0
pub var reach = 0

// The room lasts until the player goes on to a visit, another case or a hint.
task follow_player {
  restart on address.id, game.notes.visits

  give_room_back()
}

pub fn give_room_back() { (@gap, @reach) = (0, 0) }

// Makes the move, and then puts the element back where it was, before the browser shows anything.
pub fn hold(selector: Str, make_move: fn()) {
  (top, panel_top, was_solved) = (top_of(selector), top_of("#panel"), game.is_solved)
  give_room_back()
  make_move()
  await next_draw()
  if game.is_solved != was_solved { return }

  // Beside the week, the panel stays put as the page scrolls, and has a scroll of its own.
  if box_of("#panel").x > box_of(".week").x + box_of(".week").width {
    _ = scroll("panel", top_of(selector) - top_of(".hint-box") - (top - panel_top))
    await next_draw()
  }

  @reach = scroll("html", top_of(selector) - top_of("html") - top)
}

// Scrolls this far down, or leaves a gap for as much as that's above the top. Returns the scroll.
fn scroll(id: Str, wanted: F64) -> Int {
  scrolled = max(0, pixels(wanted))
  @gap += scrolled - pixels(wanted)
  Window.scroll(id, 0, scrolled)
  scrolled
}

fn box_of(selector: Str) -> page.Rect { page.rect(selector) else panic("{selector} isn't drawn") }
pub fn top_of(selector: Str) -> F64 { box_of(selector).y }

pub fn pixels(length: F64) -> Int {
  length.round().to_int() else panic("a length isn't a number")
}
