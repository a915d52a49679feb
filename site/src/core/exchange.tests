import ./counterexample { accept }
import ./interval { lettered }
import ./samples { Sketch, board_of, books_an_hour_twice, names }

const board = lettered([(9, 12), (8, 10), (5, 8), (1, 5), (0, 2)])

test "an answer becomes the greedy one from left to right" {
  exchange = begin(Answer(board, [0, 2, 3])) else panic("that's a best answer")
  expect [0, 1, 2, 3].map(count => names(exchange.after(count))) == ["DCA", "ECA", "ECA", "ECB"]
}

expect begin(Answer(board, [0, 2])) is none
expect begin(Answer([], [])) is not none

test "no swap loses an interval or books an hour twice" (sketches: List<Sketch>) {
  answer = Answer(board_of(sketches, has_weights: false), []).stand_in()
  exchange = begin(answer) else panic("the stand-in is a best answer")
  for count in 0..=answer.picks.size {
    expect exchange.after(count).size == answer.picks.size
    expect not books_an_hour_twice(exchange.after(count))
  }
}

test "without weights, nothing defeats earliest finish first" (sketches: List<Sketch>) {
  expect accept(Rule(:earliest_finish), board_of(sketches, has_weights: false)) is none
}
