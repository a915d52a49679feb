import ./interval { lettered, weighted }
import ./samples { Sketch, best_by_brute_force, board_of, books_an_hour_twice, names }

expect best_score([]) == 0

test "intervals that only touch can both be taken" {
  expect names(best_schedule(lettered([(12, 24), (0, 12)]))) == "BA"
  expect best_score(lettered([(11, 24), (0, 12)])) == 1
}

test "one heavy interval can outweigh two light ones" {
  expect names(best_schedule(weighted([(0, 2, 2), (2, 4, 2), (1, 3, 5)]))) == "C"
  expect names(best_schedule(weighted([(0, 2, 2), (2, 4, 2), (1, 3, 3)]))) == "AB"
}

test "the optimum matches a search of every subset" (sketches: List<Sketch>) {
  intervals = board_of(sketches)
  expect best_score(intervals) == best_by_brute_force(intervals)
  expect not books_an_hour_twice(best_schedule(intervals))
}
