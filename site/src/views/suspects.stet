// The panel where the player marks each person's limits.
import widgets/list_keys
import ../game
import ../moves
import ../rules/dial { Degrees, End, Limit, Person, dial_max, dial_min }
import ../rules/notebook { Mark, Relation }
import ../rules/summary { summarize }
import ../scrolling
import ../wording { summary_phrases }
import ./face { Face }

pub view Suspects() {
  var pen = Relation.exactly

  <section class="suspects sheet" aria-label="The suspects" style.margin-top="{scrolling.gap}px">
    <header>
      <h2>"Suspects"</h2>
      <div class="segmented" role="group" aria-label="Mark a limit as">
        for relation in Relation.all {
          <button class="small" aria-pressed={@pen == relation} on.click={@pen = relation}>
            {relation.title}
          </button>
        }
      </div>
    </header>
    for person in 0..game.coworkers.size { <Suspect person={person} pen={@pen}/> }
    <p class="muted">"Press a degree to mark it, and again to erase it."</p>
  </section>
}

view Suspect(person: Person, pen: Relation) {
  live coworker = game.coworkers[person]
  live phrases = summary_phrases(summarize(game.notes, person, game.puzzle.headcount()))

  <div class="suspect person-{person}">
    <div class="who">
      <Face coworker={@coworker}/>
      <h3>{@coworker.first_name}</h3>
      <span class="muted">{@coworker.job}</span>
      <span class="range">
        for i, phrase in @phrases key i {
          if i > 0 { " " }
          <span>{phrase}</span>
        }
      </span>
    </div>
    for end in End.all { <Scale limit={Limit { person, end }} pen={pen}/> }
  </div>
}

// A row of degrees is one stop for the Tab key, and the arrow keys move along it.
view Scale(limit: Limit, pen: Relation) {
  var current: Degrees = dial_min
  live known = game.known[limit.person]
  live span = @known.span(limit.end)

  fn move_focus(move: list_keys.Move) {
    count = dial_max - dial_min + 1
    next = list_keys.item_after(move, @current - dial_min, count, :stop, _ => true) else return
    Window.focus(degree_id(limit, dial_min + next))
  }

  action press(mark: Mark) {
    overlap if running

    await scrolling.hold_degree(degree_id(limit, mark.degrees), () => moves.toggle_mark(mark))
  }

  <div
    class="scale"
    role="toolbar"
    aria-label={game.wording.limit_name(limit)}
    on.keydown={
      if event.alt or event.ctrl or event.meta { return }
      move = list_keys.move_for(event.key, :row) else return
      event.prevent_default()
      move_focus(move)
    }
  >
    <span class="muted">{limit.end.word}</span>
    for degrees in dial_min..=dial_max {
      mark = Mark { limit, relation: pen, degrees }
      <button
        id={degree_id(limit, degrees)}
        class="plain"
        class.chosen={@span.exact() == degrees}
        class.ruled-out={not @span.has(degrees)}
        class.surely={@known.surely_bearable().has(degrees)}
        aria-label={game.wording.mark_text(mark)}
        aria-pressed={game.notes.marks.has(mark)}
        tabindex={if degrees == @current { 0 } else { -1 }}
        on.focus={@current = degrees}
        on.click={press(mark)}
      >
        "{degrees}"
      </button>
    }
  </div>
}

fn degree_id(limit: Limit, degrees: Int) -> HtmlName {
  "degree-{limit.person}-{limit.end.name}-{degrees}"
}
