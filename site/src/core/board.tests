import ./interval { lettered }
import ./samples { names }

test "an interval goes in its own row, whenever it's placed" {
  board = Board(lettered([(0, 1), (1, 2), (2, 3)]))
  moved = Interval { id: 1, start: 20, end: 24 }
  expect names(board.removing(1).intervals) == "AC" and board.removing(1).get(1) is none
  expect board.placing(moved).intervals == lettered([(0, 1), (20, 24), (2, 3)])
  expect board.removing(1).placing(moved) == board.placing(moved)
}
