import ./interval { lettered }
import ./samples { Sketch, best_by_brute_force, board_of }

expect accept(:shortest, []) is none

test "a rule that finds a different answer of the same size isn't defeated" {
  expect accept(:earliest_start, lettered([(0, 9), (1, 2)])) is none
  expect accept(:earliest_start, lettered([(0, 9), (1, 2), (2, 3)])) is not none
}

test "a board is accepted just when a search of every subset beats the rule" (
  rule: Rule,
  sketches: List<Sketch>,
) {
  intervals = board_of(sketches)
  expect (accept(rule, intervals) is not none)
    == (rule.score(intervals) < best_by_brute_force(intervals))
}
