const cold = Range { low: 17, high: 19 }
const mild = Range { low: 19, high: 22 }
const hot = Range { low: 24, high: 27 }
const office: List<Range> = [cold, mild, hot]

test "the dial goes to the nearer end of a range, or is left alone" {
  expect [16, 19, 20, 22, 28].map(dial => mild.adjust(dial)) == [19, 19, 20, 22, 22]
}

test "the order of visits decides where the dial ends" {
  expect dial_after(office, [], 16) == 16
  expect dial_after(office, [0, 2, 1], 16) == 22
  expect dial_after(office, [2, 0, 1], 16) == 19
}

fn shown(lineup: [Person], start: Degrees) -> List<Limit> {
  all_limits(3).filter(limit => shows_limit(office, lineup, start, limit))
}

test "a reading shows the limit of the last person who turned the dial" {
  expect shown([2, 1], 16) == [Limit { person: 1, end: :high }]
  expect shown([0, 1], 16) == [Limit { person: 1, end: :low }]
}

test "someone who finds the dial at their limit leaves no evidence of it" {
  expect shown([0, 1], 28) == [Limit { person: 0, end: :high }]
  expect shown([1], 22).is_empty()
}
