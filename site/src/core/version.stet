import ./board { Board }
import ./counterexample { Counterexample }
import ./interval { Id }

// What Undo and Redo go back and forth between: a board, with all else that a change to it can take
// away. A board of the reader's own has no kept counterexample or picks.
pub data Version { board: Board, found: Counterexample? = none, picks: List<Id> = [] }

// Picking isn't a step to undo, so picks don't count.
pub fn Version.has_same_work(self, other: Version) -> Bool {
  @board == other.board and @found == other.found
}
