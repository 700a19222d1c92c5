// All the scrolling that the page does for the player: bringing things into view, and keeping what
// they press where it is, so that they can press the same spot again.
import page
import ./address
import ./game
import ./inquiry

// What can be scrolled. The top of `start` is the top of all that's in it, however it's scrolled.
table Scroller | id: Str | start: Str {
  page         | "html"  | "html"
  panel        | "panel" | ".hint-box"
}

// Where there's too little to scroll to keep a degree still, these pixels make up for it. `gap` is
// room above the suspects, and `least_scroll` is how far the page has to be able to scroll.
pub var gap = 0
pub var least_scroll = 0

pub fn show_day(day: Size) { Window.scroll_into_view("day-{day}") }

// Each scroll goes only as far as it has to. So the day, which comes first, gives way where there
// isn't room for it all.
pub fn show_hint() {
  show_hinted_day()
  for id in ["hint", "hint-button"] { Window.scroll_into_view(id) }
}

pub fn show_working() { Window.scroll_into_view("working") }

// A line is pressed to see its order in the week, so here it's the line that gives way to the day.
pub fn show_line(id: Str) {
  Window.scroll_into_view(id)
  show_hinted_day()
}

fn show_hinted_day() {
  if inquiry.hint?.stretch() is some(stretch) { show_day(game.level.day_of(stretch)) }
}

// On a phone the week is above the working, and looking at an order changes its height.
pub fn hold_working(change_look: fn()) {
  top = top_of("#working")
  change_look()
  await next_draw()
  _ = scroll_back(:page, "#working", top)
}

// A mark can add or remove objections and end a hint, all of which come before its degree in the
// page. This puts the degree back where it was, before the browser shows anything.
pub fn hold_degree(id: Str, make_move: fn()) {
  degree = "#{id}"
  (top, panel_top, was_solved) = (top_of(degree), top_of("#panel"), game.is_solved)
  give_room_back()
  make_move()
  await next_draw()

  // The ending takes the focus as it comes, and would leave a very large gap as it goes.
  if game.is_solved != was_solved { return }

  // Beside the week, the panel stays put as the page scrolls, and has a scroll of its own. A gap
  // has to be drawn before the page is measured.
  if box_of("#panel").x > box_of(".week").x + box_of(".week").width {
    @gap += max(0, -scroll_back(:panel, degree, top - panel_top))
    await next_draw()
  }

  wanted = scroll_back(:page, degree, top)
  @gap += max(0, -wanted)
  @least_scroll = max(0, wanted)
}

// The room that's made for a degree lasts until the player goes on to a visit, another case or a
// hint.
task follow_player {
  restart on address.id, game.notes.visits

  give_room_back()
}

pub fn give_room_back() { (@gap, @least_scroll) = (0, 0) }

// Puts an element `top` pixels below the scroller's visible top, as nearly as it can. Returns the
// scroll that this takes, which is negative if too little comes before the element.
fn scroll_back(scroller: Scroller, selector: Str, top: F64) -> Int {
  wanted = (top_of(selector) - top_of(scroller.start) - top).round().to_int()
    else panic("a length isn't a number")
  Window.scroll(scroller.id, 0, max(0, wanted))
  wanted
}

fn box_of(selector: Str) -> page.Rect { page.rect(selector) else panic("{selector} isn't drawn") }
fn top_of(selector: Str) -> F64 { box_of(selector).y }
