import random
import ./interval { lettered, weighted }
import ./model { loses }
import ./samples { crowded_board }

test "a counterexample is kept after its board has moved on" {
  var notebook = Notebook()
  found = lettered([(0, 3), (2, 4), (3, 6)])
  notebook.write(:shortest, Board(found))
  notebook.write(:shortest, Board([]))
  expect notebook.counterexample(:shortest)?.intervals == found
  expect notebook.counterexample(:earliest_start) is none
}

test "a forged counterexample isn't believed" {
  var notebook = Notebook()
  notebook.finds[:shortest] = lettered([(0, 3), (2, 4)])
  notebook.finds[:earliest_finish] = weighted([(0, 1, 1), (0, 2, 2)])
  expect notebook.counterexample(:shortest) is none
  expect notebook.counterexample(:earliest_finish) is none

  // Nor does it stand in the way of the coach's.
  found = lettered([(0, 3), (2, 4), (3, 6)])
  notebook.write(:shortest, Board(found), author: :page)
  expect notebook.counterexample(:shortest)?.intervals == found
}

type Change = draw(Puzzle) | open_a_test(Puzzle) | ask_the_coach(Puzzle) | reload

test "each puzzle keeps its latest board, and the reader's latest counterexample or else its first" (
  changes: List<Change>,
  seed: Int,
) {
  var notebook = Notebook(), rng = random.new(seed), written = List<(Puzzle, Board)>()
  var drawn = List<(Puzzle, Board)>()
  for change in changes {
    (puzzle, board) = match change {
      :draw(puzzle) | :open_a_test(puzzle) =>
        (puzzle, Board(crowded_board(edit rng, puzzle.has_weights)))
      :ask_the_coach(puzzle) => (puzzle, puzzle.solution() else Board([]))
      :reload => {
        notebook = json.decode<Notebook>(json.encode(notebook))
        continue
      }
    }

    notebook.write(puzzle, board, author: if change is :draw(_) { :reader } else { :page })
    written.push((puzzle, board))
    if change is :draw(_) { drawn.push((puzzle, board)) }
  }

  proved = written.last_where(entry => entry.0 == :earliest_finish).map(entry => entry.1)
  for puzzle in Puzzle.all {
    boards = written.filter(entry => entry.0 == puzzle).map(entry => entry.1)
    untouched = if puzzle == :weighted_finish {
      proved else puzzle.starter()
    } else {
      puzzle.starter()
    }

    expect notebook.board(puzzle) == (boards.last() else untouched)
    own = drawn.filter(entry => entry.0 == puzzle and loses(puzzle.rule, entry.1.intervals))
    expect notebook.counterexample(puzzle)?.intervals == match own.last() {
      some(entry) => some(entry.1.intervals)
      none => boards.first_where(board => loses(puzzle.rule, board.intervals))?.intervals
    }
  }
}
