// What's saved for the page's own rules: each one's board and counterexample, and the reader's
// picks for the proof. workshop.stet has the rest of the saved work, for the rules that the reader
// builds.
import json { Json }
import ./answer { Answer, ids_bring_back_the_picks }
import ./board { Board, saved_board }
import ./counterexample { Counterexample, accept }
import ./greedy { is_free }
import ./interval { Id, Interval, is_unweighted }
import ./puzzle { Puzzle }
import ./version { Version }

// Saved text can be edited by hand, so only plain intervals are kept, and they're judged again
// whenever they're read.
pub type Notebook {
  boards: Map<Puzzle, List<Interval>> = Map(),
  finds: Map<Puzzle, List<Interval>> = Map(),
  pub picks: List<Id> = [],
}

pub Notebook is Json

pub fn Notebook.new() -> Notebook { Notebook {} }

pub fn Notebook.board(self, puzzle: Puzzle) -> Board {
  claim puzzle.has_weights or is_unweighted(result.intervals)

  board_in(@boards, puzzle) else @starter(puzzle)
}

// Weights are first added to the very board that the proof was about.
pub fn Notebook.starter(self, puzzle: Puzzle) -> Board {
  proved = if puzzle is :weighted_finish { board_in(@boards, :earliest_finish) } else { none }
  proved else puzzle.starter()
}

// The board that's kept for having defeated the puzzle's rule.
pub fn Notebook.counterexample(self, puzzle: Puzzle) -> Counterexample? {
  claim if result is some(found) { found.rule == puzzle.rule }

  // A rule is never struck out because of weights that its board doesn't show.
  claim if result is some(found) { puzzle.has_weights or is_unweighted(found.intervals) }

  accept(puzzle.rule, (try board_in(@finds, puzzle)).intervals)
}

// The reader's choice, on the board where they tried to break earliest finish first.
pub fn Notebook.answer(self) -> Answer { Answer(@board(:earliest_finish).intervals, @picks) }

// A board is either edited by hand, or put there by the page at the press of a button.
pub type Author = reader | page

pub fn Notebook.write(edit self, puzzle: Puzzle, board: Board, author: Author = :reader) {
  spec is_defeated = accept(puzzle.rule, board.intervals) is not none
  claim @boards.get(puzzle) == board.intervals
  claim if is_defeated and (author is :reader or old @counterexample(puzzle) is none) {
    @finds.get(puzzle) == board.intervals
  } else {
    @finds.get(puzzle) == old @finds.get(puzzle)
  }

  // Only the reader's own edit of a rule's board can take away its counterexample.
  claim every other: Puzzle {
    if old @counterexample(other) is some(kept) and (author is :page or other != puzzle) {
      @counterexample(other) == kept
    }
  }

  claim keeps_what_fits(old @answer(), @answer())

  spec before = @answer()
  may_keep = author is :reader or @counterexample(puzzle) is none
  @boards[puzzle] = board.intervals
  if may_keep and accept(puzzle.rule, board.intervals) is some(found) {
    @finds[puzzle] = found.intervals
  }

  answer = @answer()
  prove every pick in before.picks { @picks.has(pick.id) }
  @picks = answer.picks.map(pick => pick.id)

  // Reading those letters back gives the same answer.
  proof ids_bring_back_the_picks(answer, @picks)
  prove @answer().intervals == answer.intervals
  prove every pick in answer.picks { @answer().picks.has(pick) }
}

// A pick is only lost if its interval goes, or overlaps another pick.
spec fn keeps_what_fits(before: Answer, after: Answer) -> Bool {
  every pick in before.picks {
    every interval in after.intervals {
      interval.id != pick.id or not is_free(interval, after.picks)
    }
  }
}

pub fn Notebook.version(self, puzzle: Puzzle) -> Version {
  Version { board: @board(puzzle), found: @counterexample(puzzle), picks: @picks }
}

// Goes to the version just before or after this one. A rule that has fallen since stays fallen.
pub fn Notebook.restore(edit self, puzzle: Puzzle, version: Version) {
  claim @boards.get(puzzle) == version.board.intervals

  // Another tab may have saved anything else, so that all has to stay, and so do its picks.
  claim every other: Puzzle {
    other == puzzle
      or (@boards.get(other) == old @boards.get(other)
        and @finds.get(other) == old @finds.get(other))
  }

  claim keeps_what_fits(old @answer(), @answer())

  // Picking isn't a step to undo, so picks that the reader has changed since are left to them.
  answer = @answer()
  has_repicked = answer.picks != Answer(answer.intervals, version.picks).picks

  @write(puzzle, version.board, author: :page)
  if version.found is some(found) { @finds[puzzle] = found.intervals }
  if puzzle is :earliest_finish and not has_repicked { @picks = version.picks }
}

fn board_in(saved: Map<Puzzle, List<Interval>>, puzzle: Puzzle) -> Board? {
  saved_board(try saved.get(puzzle), puzzle.has_weights)
}
