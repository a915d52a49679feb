import ./counterexample { accept }

test "each starter leaves its rule standing, and each solution defeats it" {
  puzzle = Puzzle.all[each(0..Puzzle.all.size)]
  expect accept(puzzle.rule, puzzle.starter().intervals) is none
  match puzzle.solution() {
    some(board) => expect accept(puzzle.rule, board.intervals) is not none
    none => expect puzzle == :earliest_finish
  }
}

test "each tab plays the rule that it's named after" {
  expect Puzzle.all.map(
    puzzle => "{puzzle.title}: {puzzle.rule.preferences.map(one => one.name).join(", ")}"
  )
    == [
      "Earliest start first: earliest_start",
      "Shortest first: shortest",
      "Fewest overlaps first: fewest_overlaps",
      "Earliest finish first: earliest_finish",
      "Earliest finish, with weights: earliest_finish",
      "Heaviest first: heaviest",
      "Most per hour first: best_rate",
    ]
}
