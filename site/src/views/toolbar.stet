// The controls for choosing a case, and for taking moves back.
import icons { Icon }
import ../address
import ../game
import ../history
import ../moves
import ../rules/level { Level }

pub view Toolbar() {
  <div class="toolbar">
    <div class="segmented" role="group" aria-label="Difficulty">
      for level in Level.all {
        <button
          aria-pressed={address.id.level == level}
          data-tip="{level.headcount} suspects"
          on.click={address.open_level(level)}
        >
          {level.title}
        </button>
      }
    </div>
    <div class="group">
      <CaseStep step={-1} label="Previous case"><Icon name={icons.chevron_left}/></CaseStep>
      <h2 id="case">"Case {address.id.number}"</h2>
      <CaseStep step={1} label="Next case"><Icon name={icons.chevron_right}/></CaseStep>
    </div>
    <div class="group moves">
      <button
        class="ghost icon"
        aria-label="Undo"
        data-tip="Undo"
        disabled={not history.can_undo}
        on.click={history.undo()}
      >
        <Icon name={icons.undo_2}/>
      </button>
      <button
        class="ghost icon"
        aria-label="Redo"
        data-tip="Redo"
        disabled={not history.can_redo}
        on.click={history.redo()}
      >
        <Icon name={icons.redo_2}/>
      </button>
      <button class="ghost" disabled={game.is_blank} on.click={history.start_over()}>
        "Start over"
      </button>
    </div>
  </div>
}

view CaseStep(step: Int, label: Str, children: view()) {
  live target = address.id.plus(step)

  <button
    class="ghost icon"
    aria-label={label}
    data-tip={label}
    disabled={@target is none}
    on.click={if @target is some(id) { address.open(id) }}
  >
    children()
  </button>
}
