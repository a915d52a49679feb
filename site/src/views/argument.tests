import ../core/answer { Answer }
import ../core/exchange { begin }
import ../core/interval { lettered }

test "the argument names the reader's pieces and their hours" {
  board = lettered([(0, 2), (1, 3), (5, 8), (6, 8)])
  exchange = begin(Answer(board, [1, 3])) else panic("it's a best answer")
  expect caption_for(exchange, :opening).body.starts_with("This one is B and D.")
  expect caption_for(exchange, :compare(0)).body.starts_with("A ends at 2, and B at 3.")
  expect caption_for(exchange, :compare(1)).body.starts_with("Both end at 8.")
  expect caption_for(exchange, :swap(0)).body.starts_with(
    "Nothing comes before it. It ends at 2, so it can't run into D, which starts at 6."
  )
  expect caption_for(exchange, :swap(1)) == Caption {
    title: "So put C in place of D.",
    body: "The rule chose it to fit after A. Nothing comes after it. That's still 2 intervals, with no overlap.",
  }
}
