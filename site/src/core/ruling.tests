import random
import ./model { loses, loses_surely }
import ./own_rule { Goal, build }
import ./samples { crowded_board, every_rule }
import ./swapping { try_the_swap }

test "each rule that can be built either gets a sure loss, or is right and never stops its swaps" {
  set_time_limit(120s)
  goal = Goal.all[each(0..Goal.all.size)]
  var rng = random.new(1), right = 0
  for own in every_rule().filter_map(rule => build(goal, rule.preferences)) {
    match ruling_on(own) {
      :wrong(board) => {
        expect loses_surely(own.rule, board.intervals)
        expect goal.has_weights or board.intervals.all(interval => interval.weight == 1)
      }
      :right => {
        right += 1
        for _ in 0..50 {
          intervals = crowded_board(edit rng, goal.has_weights)
          expect not loses(own.rule, intervals) and try_the_swap(own.rule, intervals).stop is none
        }
      }
    }
  }

  expect right == if goal.has_weights { 0 } else { 2 * (1 + 6 + 6 * 4) }
}
