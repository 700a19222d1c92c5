test "a case has the size that its level promises" {
  level = each(Level.all)
  puzzle = set_case(CaseId { level, number: each(1, 2, 3, 4, 5, 999_999) })
  expect puzzle.headcount() == level.headcount
  expect puzzle.clues.size == 5 * level.stretches_a_day
  expect puzzle.clues.all(clue => 1 <= clue.given.size <= level.crowd)
  expect 1 <= puzzle.clues.sum(clue => clue.unseen()) <= level.unseen
}

test "any case number gives a case that fits its level" (id: CaseId) {
  set_time_limit(120s)
  puzzle = set_case(id)
  expect puzzle.headcount() == id.level.headcount
  expect puzzle.clues.size == 5 * id.level.stretches_a_day
  expect puzzle.clues.all(clue => 1 <= clue.given.size <= id.level.crowd)
  expect puzzle.clues.sum(clue => clue.unseen()) <= id.level.unseen

  // The chart shows one reading between two stretches, though each clue has its own copy.
  for stretch, clue in puzzle.clues {
    expect stretch % id.level.stretches_a_day == 0 or clue.before == puzzle.clues[stretch - 1].after
  }
}

test "within a day, each stretch starts from the last reading" {
  level = each(Level.all)
  clues = set_case(CaseId { level, number: each(1..=5) }).clues
  for stretch in 0..clues.size {
    if stretch % level.stretches_a_day > 0 {
      expect clues[stretch].before == clues[stretch - 1].after
    }
  }
}

fn other_orders(lineup: Lineup) -> List<Lineup> {
  match lineup {
    [_] => []
    [a, b] => [[b, a]]
    [a, b, c] => [[a, c, b], [b, a, c], [b, c, a], [c, a, b], [c, b, a]]
    else => panic("a stretch has one to three visits")
  }
}

// Rule 4's proof would pass a setter that gave every visit away.
test "a group's visits are only given if some other order would leave the same reading" (
  id: CaseId,
) {
  set_time_limit(120s)
  puzzle = set_case(id)
  for stretch, clue in puzzle.clues {
    if clue.given.size == 1 { continue }
    has_lookalike = other_orders(puzzle.answer.lineups[stretch]).any(order => {
      var setting: Int = clue.before
      for person in order {
        setting = setting.clamp(puzzle.answer.ranges[person].low, puzzle.answer.ranges[person].high)
      }

      setting == clue.after
    })

    expect clue.given.any(visitor => visitor is not none) == has_lookalike
  }
}

test "the witnesses' lists don't give the order away" {
  clues = set_case(CaseId { level: each(Level.all), number: each(1..=5) }).clues
  expect clues.all(clue => clue.seen == clue.seen.sorted())
}

test "a number always gives the same case, and the next gives another" {
  id = CaseId { level: each(Level.all), number: 7 }
  expect set_case(id).clues == set_case(id).clues
  expect set_case(id).clues != set_case(CaseId { ..id, number: 8 }).clues
}

test "fair weeks are common enough that the search soon ends" {
  level = each(Level.all)
  var rng = random.new(1), fair = 0
  for _ in 0..200 {
    if propose(level, edit rng) is not none { fair += 1 }
  }

  expect fair >= 5
}
