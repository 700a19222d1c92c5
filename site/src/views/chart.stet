// A day's tug of war: the readings, and the path that the player's notes give the dial.
import ../game
import ../rules/bounds { Bounds, Span, whole_dial }
import ../rules/clues { Clue }
import ../rules/dial { Degrees, End, dial_max, dial_min }
import ../rules/trace { Trace }
import ./plot { Lane, y }

// The stretch that's `looked_at` counts from this day's first, and may be on another day.
pub view Chart(day_name: Str, clues: List<Clue>, traces: List<Trace>, looked_at: Int?) {
  live lanes = plot.lanes(clues.map(clue => clue.given.size))
  live later_readings = clues.map(clue => "{clue.after}°").join(", ")

  <svg
    class="chart"
    viewBox="0 0 {plot.width} {plot.height}"
    role="img"
    aria-label="{day_name}’s readings: {clues[0].before}°, {@later_readings}"
  >
    <Grid/>
    for i, lane in @lanes key i {
      if looked_at == i {
        <path class="looking" d="M{lane.from} {plot.height}V4H{lane.to}V{plot.height}"/>
      }
      <Struggle lane={lane} clue={clues[i]} followed={traces[i]}/>
    }
    <Reading x={plot.left} degrees={clues[0].before}/>
    for i, lane in @lanes key i { <Reading x={lane.to} degrees={clues[i].after}/> }
  </svg>
}

view Grid() {
  for degrees in dial_min..=dial_max by 2 {
    <path class="grid" d="M20 {y(degrees)}H{plot.width}"/>
    <text class="tick" x="8" y={y(degrees)}>"{degrees}"</text>
  }
}

view Reading(x: Int, degrees: Degrees) {
  <path class="reading-time" d="M{x} {y(dial_max)}V{plot.height}"/>
  <g class="reading tinted" transform="translate({x} {y(degrees)})" style.--degrees="{degrees}">
    <rect x="-16" y="-11" width="32" height="22" rx="11"/>
    <text x="1">"{degrees}°"</text>
  </g>
}

view Struggle(lane: Lane, clue: Clue, followed: Trace) {
  if followed.verdict == :undecided {
    <path class="mystery" d="M{lane.from} {y(clue.before)}L{lane.to} {y(clue.after)}"/>
  }

  for turn, step in followed.steps key turn {
    <Doubt from={lane.x(turn)} to={lane.x(turn + 1)} span={step.left}/>
  }

  <path class="dial" d={lane.line(followed.steps)}/>
  for turn, step in followed.steps key turn {
    if step.visitor is some(person) {
      <g class="person-{person}" transform="translate({lane.x(turn)} 0)">
        <Comfort known={game.known[person]}/>
        if step.found.exact() is some(from) and step.left.exact() is some(to) and from != to {
          <Pull from={from} to={to}/>
        }
      </g>
    } else {
      <path class="vacancy" d="M{lane.x(turn)} {y(dial_max)}V{plot.height}"/>
    }
  }

  if followed.verdict is :misses(ending) {
    nearest = clue.after.clamp(ending.least, ending.most)
    <path class="miss" d="M{lane.to - 20} {y(nearest)}h20V{y(clue.after)}"/>
  }
}

// Where the dial could be, if the notes narrow that down but don't settle it.
view Doubt(from: Int, to: Int, span: Span) {
  if span.exact() is none and span != whole_dial {
    <path class="doubt" d="M{from} {y(span.least)}H{to}V{y(span.most)}H{from}z"/>
  }
}

// A visitor's range is pale where they might be comfortable, and stronger where they surely are.
view Comfort(known: Bounds) {
  (maybe, surely) = (known.maybe_bearable(), known.surely_bearable())

  <path class="maybe" d="M0 {y(maybe.least)}V{y(maybe.most)}"/>
  if surely.least < surely.most {
    <path class="surely" d="M0 {y(surely.least)}V{y(surely.most)}"/>
  }

  for end in End.all {
    if known.span(end).exact() is some(degrees) { <path class="cap" d="M-9 {y(degrees)}h18"/> }
  }
}

view Pull(from: Degrees, to: Degrees) {
  back = if to > from { 7 } else { -7 }

  <path class="pull" d="M0 {y(from)}V{y(to)}"/>
  <path class="arrow" d="M0 {y(to)}l-5.5 {back}h11z"/>
}
