// One day's card: its chart, and under that the visits between each pair of readings.
import ../game
import ../inquiry
import ../wording { day_names, span_text }
import ./chart { Chart }
import ./stretch { Stretch }

pub view Day(day: Size) {
  live first = game.level.first_stretch(day)
  live end = game.level.first_stretch(day + 1)

  <article class="day sheet" id="day-{day}" aria-label={day_names[day]}>
    <h3>{day_names[day]}</h3>
    <Chart
      day_name={day_names[day]}
      clues={game.puzzle.clues[@first..@end]}
      traces={inquiry.traces[@first..@end]}
      looked_at={inquiry.stretch.map(stretch => stretch - @first)}
    />
    <div class="stretches">
      for stretch in @first..@end { <Stretch stretch={stretch}/> }
    </div>
    <div aria-live="polite">
      for stretch in @first..@end {
        if objection(stretch) is some(words) { <p class="objection">{words}</p> }
      }
    </div>
  </article>
}

fn objection(stretch: Size) -> Text? {
  time = game.wording.time_of_day(stretch)
  reading = game.puzzle.clues[stretch].after
  grounds = if inquiry.stretch == stretch { "That way," } else { "By your notes" }
  match inquiry.traces[stretch].verdict {
    :misses(ending) =>
      "{grounds} this {time} ends at {span_text(ending)}, but the reading is {reading}°."
    :leaves_out(person) => "{game.names[person]} was seen this {time}, but isn’t in your order."
    :fits | :undecided => none
  }
}
