// A hint comes in two parts: where to look, and then what's to be found there.
import icons { Icon }
import ../game
import ../moves
import ../rules/dial { Lineup }
import ../rules/hints { Hint }
import ../rules/notebook { Mark }
import ../steady
import ../wording { ordinals, stretch_name }
import ./why { Why }

pub view HintBox() {
  var is_spelled_out = false
  live explained = game.traces.count(followed => followed.verdict == :fits)
  live label = if game.hint is none {
    "Hint"
  } else if @is_spelled_out {
    "Put it in my notes"
  } else {
    "Tell me"
  }

  fn go_on() {
    if game.hint is none {
      @is_spelled_out = false
      steady.give_room_back()
      game.ask_for_hint()
      show_hint()
    } else if @is_spelled_out {
      moves.follow_hint()
    } else {
      @is_spelled_out = true
      show_hint()
    }
  }

  <section
    class="hint-box sheet"
    class.open={game.hint is not none}
    aria-label="Progress and hints"
  >
    <label>
      <span id="progress">"{@explained} of {game.traces.size} readings explained"</span>
      <progress max={game.traces.size} value={@explained}></progress>
    </label>
    <button id="hint-button" disabled={game.is_solved} on.click={go_on()}>
      <Icon name={icons.lightbulb}/>{@label}
    </button>
    <div class="words" aria-live="polite">
      if game.hint is some(hint) {
        <p id="hint">
          if @is_spelled_out { {spell_out(hint)} } else { {nudge(hint)} }
        </p>
      }
    </div>
    if @is_spelled_out and game.hint_working is some(working) { <Why working={working}/> }
  </section>
}

// Each scroll goes only as far as it has to, so the day gives way where there isn't room for it
// all.
fn show_hint() {
  game.show_hinted_day()
  for id in ["hint", "hint-button"] { Window.scroll_into_view(id) }
}

fn named(stretch: Size) -> Text { stretch_name(game.level, stretch) }

fn nudge(hint: Hint) -> Text {
  match hint {
    :wrong_mark(mark) => "Check your notes on {game.name(mark.limit.person)}."
    :wrong_visit(stretch, _, _) => "Check your visits on {named(stretch)}."
    :wrong_crossing(stretch, _) => "Check who you’ve crossed off on {named(stretch)}."
    :limit(stretch, mark) =>
      "What does {named(stretch)} tell you about {game.name(mark.limit.person)}?"
    :order(stretch, _) => "You know enough to fill in {named(stretch)}."
  }
}

fn spell_out(hint: Hint) -> Text {
  match hint {
    :wrong_mark(mark) => "It isn’t true that {game.mark_text(mark)}."
    :wrong_visit(stretch, turn, person) =>
      "{game.name(person)} didn’t come {ordinals[turn]} on {named(stretch)}."
    :wrong_crossing(stretch, person) => "{game.name(person)} did pass on {named(stretch)}."
    :limit(stretch, mark) => "{movement(stretch)} {reason(stretch, mark)}"
    :order(stretch, lineup) => "{movement(stretch)} {only_order(lineup)}."
  }
}

fn only_order(lineup: Lineup) -> Text {
  names = lineup.map(person => game.name(person)).join(", then ")
  "With your notes, it can only have been {names}"
}

fn movement(stretch: Size) -> Text {
  clue = game.puzzle.clues[stretch]
  "On {named(stretch)} the dial began at {clue.before}° and ended at {clue.after}°."
}

fn reason(stretch: Size, mark: Mark) -> Text {
  if game.notes.visits[stretch] is [some(person)] {
    // Someone who leaves the dial alone only shows that they can bear it, which settles no limit.
    clue = game.puzzle.clues[stretch]
    so = if clue.before == clue.after and mark.relation == :exactly {
      "so with your notes,"
    } else {
      "so"
    }

    return "Only {game.name(person)} passed, {so} {game.mark_text(mark)}."
  }

  if game.hint_working is some(working) and working.fits is [only] and only.order.size > 1 {
    return "{only_order(only.order)}, so {game.mark_text(mark)}."
  }

  "With your notes, no order of visits does that unless {game.mark_text(mark)}."
}
