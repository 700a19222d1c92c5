// The visits between two readings, and what the witnesses saw of them.
import icons { Icon }
import widgets/menus
import ../game
import ../rules/dial { Person }
import ../wording { ordinals, stretch_name, time_of_day }
import ./face { Face }

pub view Stretch(stretch: Size) {
  live clue = game.puzzle.clues[stretch]
  live verdict = game.traces[stretch].verdict

  <div
    class="stretch"
    id="stretch-{stretch}"
    role="group"
    class.hinted={game.hint is some(hint) and hint.stretch() == stretch}
    class.fits={@verdict == :fits}
    class.clashes={@verdict is :misses(_) | :leaves_out(_)}
    aria-label={stretch_name(game.id.level, stretch)}
    style.flex="{@clue.given.size + 1} 1 0"
  >
    <div class="visits">
      for turn, given in @clue.given key turn {
        if given is some(person) {
          <GivenVisit person={person}/>
        } else {
          <OpenVisit stretch={stretch} turn={turn}/>
        }
      }
    </div>
    <h4>
      if @verdict == :fits {
        <Icon name={icons.check}/> <span class="sr-only">"Explained: "</span>
      }
      {time_of_day(game.id.level, stretch)}
    </h4>
    <Sightings stretch={stretch}/>
  </div>
}

view GivenVisit(person: Person) {
  <div class="visit given person-{person}">
    <div class="portrait">
      <Face coworker={game.coworkers[person]}/>
      <span class="pin"><Icon name={icons.lock}/></span>
    </div>
    <span class="name">{game.name(person)}</span>
  </div>
}

view OpenVisit(stretch: Size, turn: Size) {
  live visitor = game.notes.visits[stretch][turn]
  live title = "{stretch_name(game.id.level, stretch)}, {ordinals[turn]} visit"

  <div class="visit person-{@visitor else 0}" class.vacant={@visitor is none}>
    <menus.Select class="plain slot" aria-label={@title} popup_label={@title}>
      view label() {
        if @visitor is some(person) {
          <Face coworker={game.coworkers[person]}/>
          <span class="name">{game.name(person)}</span>
        } else {
          <span class="blank">"?"</span>
          <span class="name">{ordinals[turn]}</span>
        }
      }
      for person in game.puzzle.clues[stretch].choices(game.puzzle.headcount()) {
        <menus.Option selected={@visitor == person} on.click={game.place(stretch, turn, person)}>
          <span class="choice person-{person}">
            <Face coworker={game.coworkers[person]}/>{game.name(person)}
          </span>
        </menus.Option>
      }
      <menus.Option selected={@visitor is none} on.click={game.place(stretch, turn, none)}>
        "Not sure"
      </menus.Option>
    </menus.Select>
  </div>
}

view Sightings(stretch: Size) {
  live clue = game.puzzle.clues[stretch]

  <div class="sightings">
    for person in @clue.seen {
      <button
        class="plain person-{person}"
        aria-label="{game.name(person)}, seen on {stretch_name(game.id.level, stretch)}"
        aria-pressed={game.notes.visits[stretch].has(person)}
        on.click={game.toggle_visitor(stretch, person)}
      >
        {game.name(person)}
      </button>
    }
    if @clue.unseen() > 0 { <span class="unseen">"{@clue.unseen()} unseen"</span> }
    if not @clue.given.has(none) { <span>"given"</span> }
  </div>
}
