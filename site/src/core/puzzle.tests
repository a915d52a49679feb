import ./counterexample { accept }

test "each starter leaves its rule standing, and each solution defeats it" {
  puzzle = Puzzle.all[each(0..Puzzle.all.size)]
  expect accept(puzzle.rule, puzzle.starter().intervals) is none
  match puzzle.solution() {
    some(board) => expect accept(puzzle.rule, board.intervals) is not none
    none => expect puzzle == :earliest_finish
  }
}
