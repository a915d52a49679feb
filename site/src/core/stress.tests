import ./interval { lettered }

test "a tally counts each test, and keeps the last one that failed" {
  var tally = Tally { rule: Rule(:shortest) }
  trap = lettered([(0, 3), (2, 4), (3, 6)])
  tally.judge(trap)
  tally.judge(trap[1..])
  expect (tally.tests, tally.failures) == (2, 1) and tally.round == [false, true]
  expect tally.last_failure?.intervals == trap
}

test "fewest overlaps first is wrong, but passes over 99.8% of random tests, as the page says" {
  var tally = Tally { rule: Rule(:fewest_overlaps) }, rng = random.new(1)
  for _ in 0..10_000 { tally.judge(random_board(edit rng)) }
  expect 0 < tally.failures < 20
}

test "random boards have every weight if they're asked to, and otherwise none" {
  var rng = random.new(1)
  for (has_weights, kinds) in [(false, 1), (true, 9)] {
    boards = List.filled_by(20, _ => random_board(edit rng, has_weights))
    expect Set.of(boards.flat_map(board => board.map(one => one.weight))).size == kinds
  }
}
