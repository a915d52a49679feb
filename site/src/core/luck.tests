// A search of every order would run out of time, since there are 479 million.
test "twelve intervals that all tie are searched at once" {
  apart = List.filled_by(12, id => Interval { id, start: 2 * id, end: 2 * id + 1 })
  expect luckiest_picks(each(Rule(:shortest), Rule(:fewest_overlaps)), apart).size == 12
}

test "no rule takes anything from an empty board, however lucky" (rule: Rule) {
  expect luckiest_picks(rule, []).is_empty()
}
