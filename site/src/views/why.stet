// The Why? button, and the working that it opens.
import ../game
import ../inquiry
import ../rules/dial { Lineup }
import ../rules/working { Working }
import ../scrolling
import ../wording { working_heading }

pub view Why(working: Working) {
  <div class="why">
    <button
      class="small"
      aria-expanded={inquiry.shows_working}
      on.click={
        inquiry.toggle_working()
        if inquiry.shows_working { scrolling.show_working() }
      }
    >
      "Why?"
    </button>
    if inquiry.shows_working {
      <h3 id="working-heading">{working_heading(working)}</h3>
      <ul id="working" aria-labelledby="working-heading">
        for fit in working.fits key fit.order {
          <Line order={fit.order} class="fit">{game.wording.fit_line(working, fit)}</Line>
        }
        for dead_end in working.dead_ends key dead_end.person {
          <li class="dead-end">{game.wording.dead_end_line(working, dead_end)}</li>
        }
        for miss in working.misses key miss.order {
          <Line order={miss.order}>{game.wording.miss_line(working, miss)}</Line>
        }
      </ul>
    }
  </div>
}

view Line(order: Lineup, children: view(), ...li) {
  live id: HtmlName = "order-{order.map(person => "{person}").join("-")}"

  action press() {
    overlap if running

    await scrolling.hold_working(() => inquiry.toggle_order(order))
    if inquiry.order == order { scrolling.show_line(@id) }
  }

  <li ...>
    <button id={@id} class="plain" aria-pressed={inquiry.order == order} on.click={press()}>
      children()
    </button>
  </li>
}
