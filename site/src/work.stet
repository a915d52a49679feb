// The reader's work, and every change that the page can make to it.
import storage
import extra/undo { History }
import ./core/board { Board }
import ./core/counterexample { Counterexample }
import ./core/interval { Id }
import ./core/notebook { Author, Notebook, Version }
import ./core/puzzle { Puzzle }

var histories = Puzzle.all.map(_ => History<Version>.new())

// When another tab saves, the histories are dropped, so that Undo can't erase its work.
live notebook = storage.slot("greedy-notebook", Notebook(), on.outside_change: forget_histories())

pub live answer = @notebook.value.answer()

pub fn set_picks(ids: [Id]) { @notebook.change(it => it.picks = ids) }

pub fn board(puzzle: Puzzle) -> Board { @notebook.value.board(puzzle) }

pub fn starter(puzzle: Puzzle) -> Board { @notebook.value.starter(puzzle) }

pub fn counterexample(puzzle: Puzzle) -> Counterexample? { @notebook.value.counterexample(puzzle) }

pub fn set_board(puzzle: Puzzle, next: Board, author: Author) {
  if next == board(puzzle) { return }
  @histories[Int(puzzle)].record(@notebook.value.version(puzzle))
  @notebook.change(it => it.write(puzzle, next, author: author))
}

pub fn can_undo(puzzle: Puzzle) -> Bool { @histories[Int(puzzle)].can_undo() }
pub fn can_redo(puzzle: Puzzle) -> Bool { @histories[Int(puzzle)].can_redo() }

pub fn undo_change(puzzle: Puzzle) {
  var version = @notebook.value.version(puzzle)
  if @histories[Int(puzzle)].undo(edit version) { restore(puzzle, version) }
}

pub fn redo_change(puzzle: Puzzle) {
  var version = @notebook.value.version(puzzle)
  if @histories[Int(puzzle)].redo(edit version) { restore(puzzle, version) }
}

fn restore(puzzle: Puzzle, version: Version) { @notebook.change(it => it.restore(puzzle, version)) }

fn forget_histories() {
  for edit history in @histories { history.clear() }
}
