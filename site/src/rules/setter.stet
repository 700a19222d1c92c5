// Invents a week at the office, and decides what the player is told of it. Nothing here is proved,
// since `Puzzle.checked` has the last word.
import random { Rng }
import ./clues { Answer, Clue, lookalikes }
import ./dial { Degrees, Limit, Lineup, Person, Range, all_limits, dial_after, dial_max, dial_min }
import ./level { CaseId, Level, days_in_week }
import ./puzzle { Puzzle }

// Each stretch is the most interesting of this many that are made up at random.
const auditions = 20

const widest_range = 4

// What really happened between two readings.
data Stretch { start: Degrees, lineup: Lineup }

// The same id always gives the same case.
pub fn set_case(id: CaseId) -> Puzzle {
  var rng = random.stream(id.number, Int(id.level))
  loop {
    if propose(id.level, edit rng) is some(puzzle) {
      return lose_sightings(puzzle, id.level.unseen, edit rng)
    }
  }
}

// Makes up a week in which everyone is seen. Returns none if it isn't fair even so.
fn propose(level: Level, edit rng: Rng) -> Puzzle? {
  ranges = hire(level.headcount, edit rng)
  var week = List<Stretch>(), shown = List<Limit>()
  for _ in 0..days_in_week {
    // The dial is reset overnight, so a day can open at any temperature.
    var reading: Degrees? = none
    for _ in 0..level.stretches_a_day {
      options = List.filled_by(auditions, _ => random_stretch(level, reading, edit rng))
      best = try options.max_by(option => option.interest(ranges, week, shown))
      reading = dial_after(ranges, best.lineup, best.start)
      shown.append(best.limits_shown(ranges))
      week.push(best)
    }
  }

  clues = week.map(stretch => stretch.full_clue(ranges))

  // A case with hardly anything to put in order would be dull.
  if clues.count(clue => clue.seen.size > 1) < clues.size / 3 { return none }
  Puzzle.checked(clues, Answer { ranges, lineups: week.map(stretch => stretch.lineup) })
}

// People are spread along the dial, so that they have something to quarrel about. Nobody's limit is
// at an end of it, where it could never leave evidence.
fn hire(headcount: Size, edit rng: Rng) -> List<Range> {
  first_low = dial_min + 1
  low_count = dial_max - 1 - first_low
  var ranges = List.filled_by(headcount, rank => {
    low = first_low + (rank * low_count + rng.below(low_count)) / headcount
    Range { low, high: rng.between(low + 1, min(low + widest_range, dial_max - 1)) }
  })

  rng.shuffle(edit ranges)
  ranges
}

fn random_stretch(level: Level, reading: Degrees?, edit rng: Rng) -> Stretch {
  everyone: List<Person> = List.filled_by(level.headcount, person => person)
  visits = rng.between(1, level.crowd)
  start = reading else rng.between(dial_min, dial_max)
  Stretch { start, lineup: rng.sample(everyone, visits) }
}

fn Stretch.limits_shown(self, ranges: [Range]) -> List<Limit> {
  all_limits(ranges.size).filter(limit => dial.shows_limit(ranges, @lineup, @start, limit))
}

// New evidence counts for most, and then an order that matters. Lone visitors are easy clues, so
// each one makes the next less welcome.
fn Stretch.interest(self, ranges: [Range], week: [Stretch], shown: [Limit]) -> Int {
  var points = 0
  for limit in @limits_shown(ranges) {
    if not shown.has(limit) {
      points += if needs_a_morning(ranges, limit) { 16 } else { 10 }
    }
  }

  if week.any(earlier => earlier.lineup == @lineup) { points -= 3 }
  if @lineup.size == 1 {
    return points + 5 - week.count(earlier => earlier.lineup.size == 1)
  }

  if @idle_visits(ranges).count(visitor => visitor is none) > 1 { points + 4 } else { points }
}

// Whether no coworker is sure to push the dial past this limit, so that its best chance to show is
// after the nightly reset.
fn needs_a_morning(ranges: [Range], limit: Limit) -> Bool {
  own = ranges[limit.person]
  match limit.end {
    :low => ranges.all(other => other.high >= own.low)
    :high => ranges.all(other => other.low <= own.high)
  }
}

// Names the visitor for each visit whose place in the order makes no difference to the reading.
fn Stretch.idle_visits(self, ranges: [Range]) -> List<Person?> {
  // Leaving out the rest of the office leaves far fewer orders to search.
  visitors = @lineup.map(person => ranges[person])
  turns: Lineup = List.filled_by(@lineup.size, turn => turn)
  orders = lookalikes(visitors, turns, @start)
  turns.map(turn => if orders.any(order => order[turn] != turn) {
    some(@lineup[turn])
  } else {
    none
  })
}

fn Stretch.full_clue(self, ranges: [Range]) -> Clue {
  after = dial_after(ranges, @lineup, @start)
  given = @idle_visits(ranges)

  // The list is sorted, so that it doesn't give the order away.
  seen = @lineup.filter(person => not given.has(person)).sorted()
  if seen.size > 1 { return Clue { before: @start, after, given, seen } }

  // One person and one free place leave no order to work out.
  Clue { before: @start, after, given: @lineup.map(person => some(person)) }
}

// Takes up to `most` names off the witnesses' lists, keeping any that the case can't do without.
fn lose_sightings(take puzzle: Puzzle, most: Size, edit rng: Rng) -> Puzzle {
  var sightings = List<(Size, Person)>()
  for stretch, lineup in puzzle.answer.lineups {
    for person in lineup {
      if lineup.size == 1 or puzzle.clues[stretch].seen.has(person) {
        sightings.push((stretch, person))
      }
    }
  }

  rng.shuffle(edit sightings)
  var lost = 0
  for (stretch, person) in sightings {
    if lost == most { break }
    var clues = copy puzzle.clues
    edit clue = clues[stretch]

    // A group with no name at all has too many lineups to think through.
    if clue.seen.size == 1 { continue }
    if clue.given.size == 1 {
      clue.given = [none]
    } else {
      clue.seen.retain(other => other != person)
    }

    if Puzzle.checked(clues, puzzle.answer) is some(harder) {
      puzzle = harder
      lost += 1
    }
  }

  puzzle
}
