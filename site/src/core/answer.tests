import ./interval { lettered }
import ./samples { Sketch, best_by_brute_force, board_of, names }

const chain = lettered([(0, 3), (2, 5), (4, 7), (7, 9)])

test "a click takes an interval in place of those that it overlaps, or drops a pick" {
  answer = Answer(chain, [0, 2, 3])
  expect answer.toggled(chain[1]) == [3, 1]
  expect answer.toggled(chain[2]) == [0, 3]
}

test "picks that have gone from the board, or have come to clash, are left out" {
  expect names(Answer(chain, [11, 1, 0, 3, 3]).picks) == "AD"
}

test "an answer that has no room for more isn't always a best one" {
  expect not Answer(chain, [1, 3]).is_best()
  expect Answer(chain, [0, 2, 3]).is_best()
}

test "the stand-in is a best answer" (sketches: List<Sketch>) {
  intervals = board_of(sketches, has_weights: false)
  expect Answer(intervals, []).stand_in().picks.size == best_by_brute_force(intervals)
}
