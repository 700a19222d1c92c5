// A hint comes in two parts: where to look, and then what's to be found there.
import icons { Icon }
import ../game
import ../moves
import ../rules/hints { Hint }
import ../steady
import ./why { Why }

pub view HintBox() {
  var is_spelled_out = false
  live explained = game.traces.count(followed => followed.verdict == :fits)
  live label = if game.hint is none {
    "Hint"
  } else if @is_spelled_out {
    "Put it in my notes"
  } else {
    "Tell me"
  }

  fn go_on() {
    if game.hint is none {
      @is_spelled_out = false
      steady.give_room_back()
      game.ask_for_hint()
      show_hint()
    } else if @is_spelled_out {
      moves.follow_hint()
    } else {
      @is_spelled_out = true
      show_hint()
    }
  }

  <section
    class="hint-box sheet"
    class.open={game.hint is not none}
    aria-label="Progress and hints"
  >
    <label>
      <span id="progress">"{@explained} of {game.traces.size} readings explained"</span>
      <progress max={game.traces.size} value={@explained}></progress>
    </label>
    <button id="hint-button" disabled={game.is_solved} on.click={go_on()}>
      <Icon name={icons.lightbulb}/>{@label}
    </button>
    <div class="words" aria-live="polite">
      if game.hint is some(hint) {
        <p id="hint">
          if @is_spelled_out {
            {game.wording.spell_out(hint, game.notes, game.hint_working)}
          } else {
            {game.wording.nudge(hint)}
          }
        </p>
      }
    </div>
    if @is_spelled_out and game.hint_working is some(working) { <Why working={working}/> }
  </section>
}

// Each scroll goes only as far as it has to, so the day gives way where there isn't room for it
// all.
fn show_hint() {
  game.show_hinted_day()
  for id in ["hint", "hint-button"] { Window.scroll_into_view(id) }
}
