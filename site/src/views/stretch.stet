// The visits between two readings, and what the witnesses saw of them.
import icons { Icon }
import widgets/menus
import ../game
import ../inquiry
import ../moves
import ../rules/dial { Person }
import ../wording { listed, ordinals }
import ./face { Face }

const list_title = "Who didn’t pass?"

pub view Stretch(stretch: Size) {
  live clue = game.puzzle.clues[stretch]
  live is_looking = inquiry.stretch == stretch
  live visits = inquiry.traces[stretch].steps.map(step => step.visitor)
  live verdict = inquiry.traces[stretch].verdict

  // Only the player's own notes can explain a reading.
  live is_explained = @verdict == :fits and not @is_looking

  <div
    class="stretch"
    id="stretch-{stretch}"
    role="group"
    class.hinted={inquiry.hint is some(hint) and hint.stretch() == stretch}
    class.looking={@is_looking}
    class.fits={@is_explained}
    class.clashes={@verdict is :misses(_) | :leaves_out(_)}
    aria-label={game.wording.stretch_name(stretch)}
    style.flex="{@clue.given.size + 1} 1 0"
  >
    if @is_looking { <p class="just-looking">"Just looking"</p> }
    <div class="visits">
      for turn, given in @clue.given key turn {
        if given is some(person) {
          <GivenVisit person={person}/>
        } else {
          <OpenVisit stretch={stretch} turn={turn} visitor={@visits[turn]} disabled={@is_looking}/>
        }
      }
    </div>
    <h4>
      if @is_explained {
        <Icon name={icons.check}/> <span class="sr-only">"Explained: "</span>
      }
      {game.wording.time_of_day(stretch)}
    </h4>
    <Sightings stretch={stretch} visits={@visits} disabled={@is_looking}/>
    <CrossedOff stretch={stretch} visits={@visits}/>
  </div>
}

view GivenVisit(person: Person) {
  <div class="visit given person-{person}">
    <div class="portrait">
      <Face coworker={game.coworkers[person]}/>
      <span class="pin"><Icon name={icons.lock}/></span>
    </div>
    <span class="name">{game.names[person]}</span>
  </div>
}

view OpenVisit(stretch: Size, turn: Size, visitor: Person?, disabled: Bool) {
  live title = "{game.wording.stretch_name(stretch)}, {ordinals[turn]} visit"

  <div class="visit person-{visitor else 0}" class.vacant={visitor is none}>
    <menus.Select class="plain slot" aria-label={@title} popup_label={@title} disabled={disabled}>
      view label() {
        if visitor is some(person) {
          <Face coworker={game.coworkers[person]}/>
          <span class="name">{game.names[person]}</span>
        } else {
          <span class="blank">"?"</span>
          <span class="name">{ordinals[turn]}</span>
        }
      }
      for person in game.puzzle.clues[stretch].choices(game.puzzle.headcount()) {
        if game.notes.is_crossed_off(stretch, person) { continue }
        <menus.Option selected={visitor == person} on.click={moves.place(stretch, turn, person)}>
          <span class="choice person-{person}">
            <Face coworker={game.coworkers[person]}/>{game.names[person]}
          </span>
        </menus.Option>
      }
      <menus.Option selected={visitor is none} on.click={moves.place(stretch, turn, none)}>
        "Not sure"
      </menus.Option>
    </menus.Select>
  </div>
}

view Sightings(stretch: Size, visits: List<Person?>, disabled: Bool) {
  live clue = game.puzzle.clues[stretch]

  <div class="sightings">
    for person in @clue.seen {
      <button
        class="plain seen person-{person}"
        aria-label="{game.names[person]}, seen on {game.wording.stretch_name(stretch)}"
        aria-pressed={visits.has(person)}
        disabled={disabled}
        on.click={moves.toggle_visitor(stretch, person)}
      >
        {game.names[person]}
      </button>
    }
    if @clue.unseen() > 0 { <Unseen stretch={stretch} disabled={disabled}/> }
    if not @clue.given.has(none) { <span>"given"</span> }
  </div>
}

view Unseen(stretch: Size, disabled: Bool) {
  live clue = game.puzzle.clues[stretch]
  live is_down_to_last = game.notes.spare(game.puzzle, stretch) == 0

  <menus.Menu
    class="plain unseen"
    aria-label="{@clue.unseen()} unseen on {game.wording.stretch_name(stretch)}"
    popup_label={list_title}
    disabled={disabled}
  >
    view label() { "{@clue.unseen()} unseen" }
    <p class="list-title" aria-hidden="true">{list_title}</p>
    for person in @clue.unaccounted(game.puzzle.headcount()) {
      is_crossed_off = game.notes.is_crossed_off(stretch, person)
      <menus.CheckboxItem
        checked={is_crossed_off}
        disabled={@is_down_to_last and not is_crossed_off}
        on.click={moves.toggle_crossing(stretch, person)}
      >
        <span class="choice person-{person}" class.crossed={is_crossed_off}>
          <Face coworker={game.coworkers[person]}/>{game.names[person]}
        </span>
      </menus.CheckboxItem>
    }
  </menus.Menu>
}

view CrossedOff(stretch: Size, visits: List<Person?>) {
  live people = game.puzzle.clues[stretch].unaccounted(game.puzzle.headcount())
    .filter(person => game.notes.is_crossed_off(stretch, person))

  // An order that's being looked at may have one of them in it.
  if not @people.is_empty() and not @people.any(person => visits.has(person)) {
    <p class="crossed-off">"not {listed(@people.map(person => game.names[person]), "or")}"</p>
  }
}
