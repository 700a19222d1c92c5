// One day's card: its chart, and under that the visits between each pair of readings.
import ../game
import ../wording { day_names, time_of_day }
import ./chart { Chart }
import ./face { Face }

pub view Day(day: Size) {
  live first = day * game.id.level.stretches_a_day
  live end = @first + game.id.level.stretches_a_day

  <article class="day sheet" id="day-{day}" aria-label={day_names[day]}>
    <h3>{day_names[day]}</h3>
    <Chart
      day_name={day_names[day]}
      clues={game.puzzle.clues[@first..@end]}
      traces={game.traces[@first..@end]}
    />
    <div class="stretches">
      for stretch in @first..@end {
        <div style.flex="{game.puzzle.clues[stretch].given.size + 1} 1 0">
          for person in game.puzzle.clues[stretch].given.filter_map(visitor => visitor) {
            <span class="person-{person}" style.--face-size="2rem">
              <Face coworker={game.coworkers[person]}/>
            </span>
          }
          {time_of_day(game.id.level, stretch)}
        </div>
      }
    </div>
  </article>
}
