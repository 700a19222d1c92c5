const office: List<Text> = ["Ada", "Ben", "Cleo", "Dev", "Eva", "Finn"]

// With only three totals, most offices have a tie somewhere.
test "whoever ties, in an office of any size, the ending blames just those who turned it farthest" {
  headcount = each(Level.all).headcount
  for draw in 0..3.pow(headcount) {
    totals = List.filled_by(headcount, person => 10 + draw / 3.pow(person) % 3)
    ranked = List
      .filled_by(headcount, person => Charge { person, turns: 2, degrees: totals[person] })
      .sorted_by(charge => -charge.degrees)

    var farthest = List<Text>()
    for person, total in totals {
      if total == totals.max() { farthest.push(office[person]) }
    }

    answer = match farthest {
      _ if totals.min() == totals.max() => "And all are equally to blame."
      [a] => "But mostly {a}."
      [a, b] => "But mostly {a} and {b}."
      [a, b, c] => "But mostly {a}, {b} and {c}."
      [a, b, c, d] => "But mostly {a}, {b}, {c} and {d}."
      [a, b, c, d, e] => "But mostly {a}, {b}, {c}, {d} and {e}."
      else => panic("an office has at most six people")
    }

    expect blame_text(ranked, office[..headcount]) == "Everyone did. {answer}"
  }
}
