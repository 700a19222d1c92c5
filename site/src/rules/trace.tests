const quarrel = Clue { before: 21, after: 20, given: [none, none], seen: [0] }

const notes: List<Bounds> = [
  Bounds {}.within(:high, Span.only(20)),
  Bounds {}.within(:low, Span.only(23)),
  Bounds {},
]

test "a stretch can fit before the limits that it doesn't touch are known" {
  followed = Trace(quarrel, [1, 0], notes)
  expect followed.steps.map(step => step.left) == [Span.only(23), Span.only(20)]
  expect followed.verdict == :fits
}

test "the wrong last visitor misses the reading, whoever came first" {
  expect Trace(quarrel, [0, 1], notes).verdict == :misses(Span.only(23))
  expect Trace(quarrel, [none, 1], notes).verdict == :misses(Span { least: 23, most: 28 })
}

test "an empty visit or an unknown range leaves the stretch undecided" {
  expect Trace(quarrel, [none, 0], notes).verdict == :undecided
  expect Trace(quarrel, [0, 2], notes).verdict == :undecided
}

test "someone who was seen has to be in the lineup" {
  expect Trace(quarrel, [1, 2], notes).verdict == :leaves_out(0)
}
