import ./counterexample { accept }
import ./greedy { Rule }
import ./interval { lettered, weighted }
import ./samples { rule_of }

fn case_of(rule: Rule, intervals: [Interval]) -> Counterexample {
  accept(rule, intervals) else panic("the test's board should defeat its rule")
}

fn with_gaps(rule: Rule, intervals: [Interval]) -> List<Interval> {
  leave_gaps(case_of(rule, intervals)).intervals
}

test "a gap moves the rest of the day along, and what runs across it grows" {
  expect with_gaps(Rule(:earliest_start), lettered([(1, 2), (0, 3), (2, 3)]))
    == lettered([(1, 2), (0, 4), (3, 4)])
  expect with_gaps(Rule(:heaviest), weighted([(0, 1, 2), (0, 2, 3), (1, 2, 2)]))
    == weighted([(0, 1, 2), (0, 3, 3), (2, 3, 2)])
  expect with_gaps(Rule(:latest_finish), lettered([(0, 1), (0, 2), (1, 2)]))
    == lettered([(0, 1), (0, 3), (2, 3)])
}

test "each hour at which intervals touch gets one gap, however many touch there" {
  board = lettered([(0, 1), (0, 2), (1, 3), (2, 4), (3, 5), (5, 7), (0, 2), (0, 2), (4, 6), (4, 7)])
  expect touching_hours(board) == [1, 2, 3, 4, 5]
  expect with_gaps(rule_of([:fewest_overlaps, :earliest_finish]), board) == lettered([
    (0, 1), (0, 3), (2, 5), (4, 7), (6, 9), (10, 12), (0, 3), (0, 3), (8, 11), (8, 12),
  ])
}

test "intervals that only share a start or a finish stay as they are" {
  same_start = weighted([(0, 1, 1), (0, 2, 2)])
  same_finish = weighted([(0, 2, 2), (1, 2, 1)])
  expect with_gaps(Rule(:earliest_finish), same_start) == same_start
  expect with_gaps(Rule(:latest_start), same_finish) == same_finish
}

test "a gap may take the day's last hour, and a case with none to spare stays as it is" {
  expect with_gaps(Rule(:earliest_start), lettered([(1, 2), (0, 23), (2, 3)]))
    == lettered([(1, 2), (0, 24), (3, 4)])
  full = lettered([(1, 2), (0, 24), (2, 3)])
  expect with_gaps(Rule(:earliest_start), full) == full
}

test "a case stays as it is if its gap would let the rule be right, and the day is full" {
  board = lettered([(17, 20), (19, 21), (20, 23)])
  expect with_gaps(Rule(:shortest), board) == board
}

test "a sure loss isn't traded for a loss by a tie, even to get its gap" {
  // With the gap, B is as short as C. It ends first, so it's still taken, but only on a tie.
  board = lettered([(16, 20), (19, 21), (20, 23)])
  expect case_of(Rule(:shortest), board).is_sure()
  expect not case_of(Rule(:shortest), lettered([(16, 20), (19, 22), (21, 24)])).is_sure()
  expect with_gaps(Rule(:shortest), board) == board
}
