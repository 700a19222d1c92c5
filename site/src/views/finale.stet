// The end of a case: who's most to blame, and a replay of the week.
import icons { Icon }
import ../address
import ../game
import ../rules/story { Charge, Visit }
import ../wording { blame_text }
import ./face { Face }
import ./thermostat { Thermostat }

const visit_time = 1500ms

pub view Finale() {
  live charges = story.charges(game.puzzle)

  <section class="finale sheet" id="finale" tabindex="-1" aria-label="Case closed">
    <div class="verdict">
      <p class="stamp">"Case closed"</p>
      <h2>{blame_text(@charges, game.names)}</h2>
      if address.id.plus(1) is some(next) {
        <button class="primary" on.click={address.open(next)}>"Open case {next.number}"</button>
      }
    </div>
    <Charges charges={@charges}/>
    <Replay/>
  </section>
}

view Charges(charges: List<Charge>) {
  <ol class="charges" aria-label="How far each person turned the dial">
    for charge in charges {
      <li class="person-{charge.person}">
        <Face coworker={game.coworkers[charge.person]}/>
        <div>
          <strong>{game.names[charge.person]}</strong>
          " {charge.degrees}° in {charge.turns} turns"
          <div class="bar" style.width="{100 * charge.degrees / charges[0].degrees}%"></div>
        </div>
      </li>
    }
  </ol>
}

view Replay() {
  var playing: Size? = none
  live week = story.visits(game.puzzle)
  live visit = @playing.map(at => @week[at])

  action play() {
    restart if running

    for at in 0..@week.size {
      @playing = at
      await sleep(visit_time)
    }

    @playing = none
  }

  fn stop() {
    play.stop()
    @playing = none
  }

  <div class="replay on-wall">
    <Thermostat degrees={@visit?.left else @week[0].found}/>
    <div class="scene">
      if @visit is some(visit) {
        <div class="passer person-{visit.person}" key={@playing else 0}>
          <Face coworker={game.coworkers[visit.person]}/>
          <p>
            <small>{game.wording.stretch_name(visit.stretch)}</small><span>{caption(visit)}</span>
          </p>
        </div>
      } else {
        <p>"The hallway camera was on all along."</p>
      }
      <button on.click={if @playing is none { play() } else { stop() }}>
        if @playing is none { <Icon name={icons.play}/> "Replay the week" } else { "Stop" }
      </button>
    </div>
  </div>
}

fn caption(visit: Visit) -> Text {
  name = game.names[visit.person]
  if visit.left > visit.found { return "{name} shivers, and turns it up to {visit.left}°." }
  if visit.left < visit.found { return "{name} wilts, and turns it down to {visit.left}°." }
  "{name} is content, and walks on."
}
