// The case that's open, and the player's work on it.
import extra/undo { History }
import ./address
import ./cast { cast_of }
import ./rules/casebook { Entry }
import ./rules/dial { Limit, Person }
import ./rules/hints { next_hint }
import ./rules/level
import ./rules/notebook { Mark, Notebook }
import ./rules/setter { set_case }
import ./rules/trace { Trace }
import ./saves

pub live level = address.id.level
pub live puzzle = set_case(address.id)
pub live coworkers = cast_of(address.id)

pub live notes = saves.casebook.value.notes(address.id, @puzzle)
pub live known = @notes.known(@puzzle.headcount())

pub live traces = List.filled_by(@puzzle.clues.size, stretch => {
  Trace(@puzzle.clues[stretch], @notes.visits[stretch], @known)
})

pub live is_solved = @notes.solves(@puzzle)
pub live is_blank = @notes == Notebook.blank(@puzzle)

live cleared = saves.casebook.value.cleared(address.id, @puzzle)
live open_entry = Entry { id: address.id, notes: @notes, cleared: @cleared }

// The steps lead to the entry that this tab saved last. On any other, they'd overwrite another
// case's notes, or another tab's work. That includes work which another tab has since cleared.
var history = History<Entry>.new()
var last_saved: Entry? = none

live is_as_left = @last_saved is some(left)
  and (left.id, left.notes) == (address.id, @notes)
  and (@cleared is none or @cleared == left.cleared)

pub live can_undo = if @is_as_left { @history.can_undo() } else { @cleared is not none }
pub live can_redo = @is_as_left and @history.can_redo()

// The case and the notes for which a hint has been asked since the last move.
var hinted: Entry? = none
pub live hint = if @hinted == @open_entry { next_hint(@puzzle, @notes) } else { none }
pub live hint_working = @hint?.working(@puzzle.clues, @known)

pub fn name(person: Person) -> Text { @coworkers[person].first_name }
pub fn limit_name(limit: Limit) -> Text { "{name(limit.person)}’s {limit.end.word}" }

pub fn mark_text(mark: Mark) -> Text {
  "{limit_name(mark.limit)} is {mark.relation.words} {mark.degrees}°"
}

pub fn toggle_mark(mark: Mark) { change((edit draft) => draft.toggle(mark)) }

pub fn place(stretch: Size, turn: Size, visitor: Person?) {
  change((edit draft) => draft.place(stretch, turn, visitor))
}

pub fn toggle_visitor(stretch: Size, person: Person) {
  clue = @puzzle.clues[stretch]
  change((edit draft) => draft.toggle_visitor(stretch, clue, person))
}

pub fn toggle_crossing(stretch: Size, person: Person) {
  change((edit draft) => draft.toggle_crossing(@puzzle, stretch, person))
}

pub fn ask_for_hint() { @hinted = @open_entry }

pub fn show_hinted_day() {
  if @hint is some(hint) and hint.stretch() is some(stretch) {
    Window.scroll_into_view("day-{stretch / @level.stretches_a_day}")
  }
}

pub fn follow_hint() {
  // The hint is read inside the change, since it goes if newer notes turn up.
  change((edit draft) => if @hint is some(advice) { advice.apply(edit draft) })
}

pub fn start_over() {
  blank = Notebook.blank(@puzzle)
  change((edit draft) => draft = copy blank, starts_over: true)
}

pub fn undo() {
  saves.catch_up()
  if not @can_undo { return }
  var entry = resume_history()
  if @history.undo(edit entry) { save(entry) }
}

pub fn redo() {
  saves.catch_up()
  if not @can_redo { return }
  var entry = resume_history()
  if @history.redo(edit entry) { save(entry) }
}

// Returns the entry that the steps lead to. If this tab's own no longer apply, the only step is
// that of starting over, if the casebook has one.
fn resume_history() -> Entry {
  if @is_as_left and @last_saved is some(left) { return copy left }
  @history.clear()
  if @cleared is some(earlier) { @history.record(Entry { id: address.id, notes: earlier }) }
  copy @open_entry
}

fn change(make_change: fn(edit Notebook), starts_over: Bool = false) {
  saves.catch_up()
  var draft = copy @notes
  make_change(edit draft)
  if draft == @notes { return }
  before = resume_history()
  @history.record(before)

  was_solved = @is_solved
  save(Entry { id: address.id, notes: draft, cleared: if starts_over { @notes } else { none } })
  if @is_solved and not was_solved { Window.focus("finale") }
}

fn save(entry: Entry) {
  // Such notes would read back as blank, so a bug in a view could wipe out the player's work.
  if not entry.notes.suits(@puzzle) { panic("a move left notes that don't suit the case") }
  @hinted = none
  @last_saved = entry
  saves.casebook.change(it => it.keep(entry.id, entry.notes, cleared: entry.cleared))
}
