// The count of readings explained, and the open hint. A hint says where to look, then what's to be
// found there, and then offers its working.
import icons { Icon }
import ../game
import ../inquiry
import ../moves
import ../scrolling
import ./why { Why }

pub view HintBox() {
  live explained = game.traces.count(followed => followed.verdict == :fits)
  live label = if inquiry.hint is none {
    "Hint"
  } else if inquiry.is_spelled_out {
    "Put it in my notes"
  } else {
    "Tell me"
  }

  fn go_on() {
    if inquiry.hint is none {
      scrolling.give_room_back()
      inquiry.ask()
      scrolling.show_hint()
    } else if inquiry.is_spelled_out {
      moves.follow_hint()
    } else {
      inquiry.spell_out()
      scrolling.show_hint()
    }
  }

  <section
    class="hint-box sheet"
    class.open={inquiry.hint is not none}
    aria-label="Progress and hints"
  >
    <label>
      <span id="progress">"{@explained} of {game.traces.size} readings explained"</span>
      <progress max={game.traces.size} value={@explained}></progress>
    </label>
    <button id="hint-button" disabled={game.is_solved} on.click={go_on()}>
      <Icon name={icons.lightbulb}/>{@label}
    </button>
    <div class="words" aria-live="polite">
      if inquiry.hint is some(hint) {
        <p id="hint">
          if inquiry.is_spelled_out {
            {game.wording.spell_out(hint, game.notes, inquiry.working)}
          } else {
            {game.wording.nudge(hint)}
          }
        </p>
      }
    </div>
    if inquiry.is_spelled_out and inquiry.working is some(working) { <Why working={working}/> }
  </section>
}
