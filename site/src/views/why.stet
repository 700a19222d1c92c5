// The Why? button, and the working that it opens.
import ../game
import ../inquiry
import ../rules/dial { Lineup }
import ../rules/working { Working }
import ../steady { pixels, top_of }
import ../wording { working_heading }

pub view Why(working: Working) {
  <div class="why">
    <button
      class="small"
      aria-expanded={inquiry.shows_working}
      on.click={
        inquiry.toggle_working()
        if inquiry.shows_working { Window.scroll_into_view("working") }
      }
    >
      "Why?"
    </button>
    if inquiry.shows_working {
      <h3 id="working-heading">{working_heading(working)}</h3>
      <ul id="working" aria-labelledby="working-heading">
        for fit in working.fits key fit.order {
          <Line order={fit.order} class="fit">{game.wording.fit_line(working, fit)}</Line>
        }
        for shared in working.dead_ends key shared.person {
          <li class="shared">{game.wording.dead_end_line(working, shared)}</li>
        }
        for miss in working.misses key miss.order {
          <Line order={miss.order}>{game.wording.miss_line(working, miss)}</Line>
        }
      </ul>
    }
  </div>
}

view Line(order: Lineup, children: view(), ...li) {
  live people = order.map(person => "{person}").join("-")

  // On a phone the week is above the working, and a look changes its height. The page scrolls by as
  // much, so that the line stays under the finger that may press it again.
  action press() {
    overlap if running

    before = top_of("#working")
    inquiry.toggle_order(order)
    await next_draw()
    scrolled = top_of("#working") - before - top_of("html")
    Window.scroll("html", 0, pixels(scrolled))
    if inquiry.order == order {
      Window.scroll_into_view("order-{@people}")
      inquiry.show_hinted_day()
    }
  }

  <li ...>
    <button
      id="order-{@people}"
      class="plain"
      aria-pressed={inquiry.order == order}
      on.click={press()}
    >
      children()
    </button>
  </li>
}
