// The Why? button, and the working that it opens.
import ../game
import ../inquiry
import ../rules/bounds { Span }
import ../rules/dial { Lineup }
import ../rules/working { DeadEnd, Fit, Working }
import ../wording { span_text }

pub view Why(working: Working) {
  <div class="why">
    <button
      id="why"
      class="small"
      aria-expanded={inquiry.is_open}
      on.click={inquiry.toggle_working()}
    >
      "Why?"
    </button>
    if inquiry.is_open {
      <h3 id="working-heading">
        "Orders that can end at {working.reading}°: {working.fits.size} of {working.orders}"
      </h3>
      <ul id="working" aria-labelledby="working-heading">
        for fit in working.fits key fit.order {
          <Line order={fit.order} class="fit">
            "{steps(fit.order, fit.leaves)}{conclusion(working, fit)}"
          </Line>
        }
        for shared in working.dead_ends key shared.person {
          <li class="shared">"{dead_end_text(shared)} That misses {working.reading}°."</li>
        }
        for miss in working.misses key miss.order {
          <Line order={miss.order}>
            "{steps(miss.order, miss.leaves)} That misses {working.reading}°."
          </Line>
        }
      </ul>
    }
  </div>
}

view Line(order: Lineup, children: view(), ...li) {
  <li ...>
    <button
      class="plain"
      aria-pressed={inquiry.order == order}
      on.click={inquiry.toggle_order(order)}
    >
      children()
    </button>
  </li>
}

fn steps(order: Lineup, leaves: [Span]) -> Text {
  said =
    List.filled_by(order.size, turn => "{game.name(order[turn])} leaves {span_text(leaves[turn])}")
  "{said.join(", ")}."
}

fn conclusion(working: Working, fit: Fit) -> Text {
  (some(limit), some(values)) = (working.limit, fit.values) else return ""
  " So {game.limit_name(limit)} is {span_text(values)}."
}

fn dead_end_text(shared: DeadEnd) -> Text {
  "{shared.orders} orders end with {game.name(shared.person)}, who leaves {span_text(shared.bearable)}."
}
