test "knowing one end of a range narrows the other" {
  expect Bounds {}.within(:low, Span.only(21)).span(:high) == Span { least: 21, most: 28 }
  expect Bounds {}.within(:high, Span.only(21)).span(:low) == Span { least: 16, most: 21 }
}

test "ends that cross are impossible, and ends that meet are not" {
  known = Bounds {}.within(:low, Span.only(21))
  expect not known.within(:high, Span.only(20)).is_possible()
  expect known.within(:high, Span.only(21)).is_possible()
}

test "the dial can be followed past someone who is only half known" {
  known = [Bounds {}.within(:low, Span.only(21))]
  expect reach(known, [0], Span.only(18)) == Span.only(21)
  expect reach(known, [0], Span.only(25)) == Span { least: 21, most: 25 }
}
