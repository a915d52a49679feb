import random
import ./interval { lettered, weighted }
import ./model { loses_surely }
import ./samples { Sketch, best_by_brute_force, board_of, case_of, losing_board, wrong_rules }

expect accept(Rule(:shortest), []) is none

test "a rule that finds a different answer of the same size isn't defeated" {
  expect accept(Rule(:earliest_start), lettered([(0, 9), (1, 2)])) is none
  expect accept(Rule(:earliest_start), lettered([(0, 9), (1, 2), (2, 3)])) is not none
}

test "a board is accepted just when a search of every subset beats the rule" (
  rule: Rule,
  sketches: List<Sketch>,
) {
  intervals = board_of(sketches)
  expect (accept(rule, intervals) is not none)
    == (rule.score(intervals) < best_by_brute_force(intervals))
}

fn is_sure(rule: Rule, intervals: [Interval]) -> Bool { case_of(rule, intervals).is_sure() }

test "a loss is sure unless some way of settling ties reaches the optimum" {
  expect is_sure(Rule(:shortest), lettered([(0, 3), (2, 4), (3, 6)]))
  expect not is_sure(Rule(:shortest), lettered([(0, 3), (2, 4), (3, 5)]))

  // B and D tie, but either of them blocks both A and C.
  expect is_sure(Rule(:shortest), lettered([(0, 3), (2, 4), (3, 6), (2, 4)]))

  // The lucky tie comes only at the second turn.
  expect not is_sure(Rule(:shortest), lettered([(0, 3), (2, 4), (3, 5), (9, 10)]))

  // A lucky tie wins back one of two lost intervals, which isn't enough.
  expect is_sure(Rule(:shortest), lettered([(0, 3), (2, 4), (3, 5), (10, 13), (12, 14), (13, 16)]))

  // Equal rates tie, whatever their weights and lengths.
  expect not is_sure(Rule(:best_rate), weighted([(0, 1, 2), (0, 3, 6)]))
}

// The counts show that these boards reach both kinds.
test "for every wrong rule, a loss is sure just when the slow model says so" {
  set_time_limit(120s)
  puzzle = wrong_rules[each(0..wrong_rules.size)]
  var rng = random.new(1), sure = 0, by_a_tie = 0
  for _ in 0..60 {
    intervals = losing_board(edit rng, puzzle)
    expected = loses_surely(puzzle.rule, intervals)
    expect is_sure(puzzle.rule, intervals) == expected
    if expected { sure += 1 } else { by_a_tie += 1 }
  }

  expect sure >= 3

  // Intervals that finish together leave the same board, so the heaviest is the luckiest.
  expect if puzzle.rule == Rule(:earliest_finish) { by_a_tie == 0 } else { by_a_tie >= 2 }
}
