import ./interval { lettered, weighted }
import ./samples { names }

test "no rule takes anything from an empty board" (rule: Rule) { expect rule.picks([]).is_empty() }

test "each rule begins with its own favorite" {
  intervals = weighted([(0, 6, 1), (1, 4, 1), (8, 9, 1), (8, 14, 9), (12, 14, 5), (18, 22, 1)])
  expect Rule.all.map(rule => rule.picks(intervals)[0].name()) == ["A", "C", "F", "B", "D", "E"]
}

test "a tie goes to the earlier finish, then the greater weight, then the earlier letter" {
  expect names(Rule.shortest.picks(weighted([(1, 4, 9), (0, 3, 1)]))) == "B"
  expect names(Rule.earliest_finish.picks(weighted([(0, 4, 1), (1, 4, 2)]))) == "B"
  expect names(Rule.earliest_finish.picks(lettered([(1, 4), (0, 4)]))) == "A"
}

test "rates that are nearly equal are told apart" {
  expect names(Rule.best_rate.picks(weighted([(0, 20, 3), (1, 14, 2)]))) == "B"
  expect names(Rule.best_rate.picks(weighted([(0, 20, 3), (11, 24, 2)]))) == "B"
}

test "overlaps are counted again after each pick" {
  // C starts with two overlaps, but only has one when B has gone, and it finishes before E.
  intervals = lettered([(0, 2), (1, 4), (3, 6), (5, 8), (7, 9)])
  expect names(Rule.fewest_overlaps.picks(intervals)) == "ACE"
}

test "a turn lists only what it discards itself, and its ties" {
  turns = Rule.shortest.turns(lettered([(0, 2), (1, 3), (1, 9), (5, 8), (4, 9)]))
  told = turns.map(turn => "{turn.pick.name()}/{names(turn.discarded)}/{names(turn.ties)}")
  expect told == ["A/BC/B", "D/E/"]
  expect names(Rule.shortest.turns(lettered([(0, 2), (5, 7)]))[0].ties) == "B"
}
