import ./interval { lettered }

test "a tally counts each test, and keeps the last one that failed" {
  var tally = Tally { puzzle: :shortest }
  trap = lettered([(0, 3), (2, 4), (3, 6)])
  tally.judge(trap)
  tally.judge(trap[1..])
  expect (tally.tests, tally.failures) == (2, 1) and tally.round == [false, true]
  expect tally.last_failure?.intervals == trap
}

test "fewest overlaps first is wrong, but passes over 99.8% of random tests, as the page says" {
  var tally = Tally { puzzle: :fewest_overlaps }, rng = random.new(1)
  for _ in 0..10_000 { tally.judge(random_board(edit rng)) }
  expect 0 < tally.failures < 20
}
