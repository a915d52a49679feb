// The reader's work, and every change that the page can make to it.
import extra/undo { History }
import ./core/board { Board }
import ./core/puzzle { Puzzle }

var boards = Map<Puzzle, Board>()
var histories = Puzzle.all.map(_ => History<Board>.new())

pub fn board(puzzle: Puzzle) -> Board { @boards.get(puzzle) else puzzle.starter() }

pub fn set_board(puzzle: Puzzle, next: Board) {
  if next == board(puzzle) { return }
  @histories[Int(puzzle)].record(board(puzzle))
  save_board(puzzle, next)
}

pub fn can_undo(puzzle: Puzzle) -> Bool { @histories[Int(puzzle)].can_undo() }
pub fn can_redo(puzzle: Puzzle) -> Bool { @histories[Int(puzzle)].can_redo() }

pub fn undo_change(puzzle: Puzzle) {
  var restored = board(puzzle)
  if @histories[Int(puzzle)].undo(edit restored) { save_board(puzzle, restored) }
}

pub fn redo_change(puzzle: Puzzle) {
  var restored = board(puzzle)
  if @histories[Int(puzzle)].redo(edit restored) { save_board(puzzle, restored) }
}

fn save_board(puzzle: Puzzle, next: Board) { @boards[puzzle] = next }
