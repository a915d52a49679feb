import random
import ./counterexample { accept }
import ./greedy { Rule }
import ./interval { lettered, weighted }
import ./model { leave_gaps_slowly, loses, loses_surely }
import ./own_rule { Goal, build }
import ./ruling { ruling_on }
import ./samples {
  case_of, coachs_board, crowded_board, every_rule, losing_board, rule_of, trimming_of, wrong_rules,
}

fn with_gaps(rule: Rule, intervals: [Interval]) -> List<Interval> {
  leave_gaps(case_of(rule, intervals)).intervals
}

test "a gap moves the rest of the day along, and what runs across it grows" {
  expect with_gaps(Rule(:earliest_start), lettered([(1, 2), (0, 3), (2, 3)]))
    == lettered([(1, 2), (0, 4), (3, 4)])
  expect with_gaps(Rule(:heaviest), weighted([(0, 1, 2), (0, 2, 3), (1, 2, 2)]))
    == weighted([(0, 1, 2), (0, 3, 3), (2, 3, 2)])
  expect with_gaps(Rule(:latest_finish), lettered([(0, 1), (0, 2), (1, 2)]))
    == lettered([(0, 1), (0, 3), (2, 3)])
}

test "each hour at which intervals touch gets one gap, however many touch there" {
  board = lettered([(0, 1), (0, 2), (1, 3), (2, 4), (3, 5), (5, 7), (0, 2), (0, 2), (4, 6), (4, 7)])
  expect touching_hours(board) == [1, 2, 3, 4, 5]
  expect with_gaps(rule_of([:fewest_overlaps, :earliest_finish]), board) == lettered([
    (0, 1), (0, 3), (2, 5), (4, 7), (6, 9), (10, 12), (0, 3), (0, 3), (8, 11), (8, 12),
  ])
}

test "intervals that only share a start or a finish stay as they are" {
  same_start = weighted([(0, 1, 1), (0, 2, 2)])
  same_finish = weighted([(0, 2, 2), (1, 2, 1)])
  expect with_gaps(Rule(:earliest_finish), same_start) == same_start
  expect with_gaps(Rule(:latest_start), same_finish) == same_finish
}

test "a gap may take the day's last hour, and a case with none to spare stays as it is" {
  expect with_gaps(Rule(:earliest_start), lettered([(1, 2), (0, 23), (2, 3)]))
    == lettered([(1, 2), (0, 24), (3, 4)])
  full = lettered([(1, 2), (0, 24), (2, 3)])
  expect with_gaps(Rule(:earliest_start), full) == full
}

test "a case stays as it is if its gap would let the rule be right, and the day is full" {
  board = lettered([(17, 20), (19, 21), (20, 23)])
  expect with_gaps(Rule(:shortest), board) == board
}

test "a sure loss isn't traded for a loss by a tie, even to get its gap" {
  // With the gap, B is as short as C. It ends first, so it's still taken, but only on a tie.
  board = lettered([(16, 20), (19, 21), (20, 23)])
  expect case_of(Rule(:shortest), board).is_sure()
  expect not case_of(Rule(:shortest), lettered([(16, 20), (19, 22), (21, 24)])).is_sure()
  expect with_gaps(Rule(:shortest), board) == board
}

test "shortest first needs two more hours, or its short interval would grow as long as the others" {
  expect accept(Rule(:shortest), lettered([(0, 3), (2, 5), (4, 7)])) is none
  expect with_gaps(Rule(:shortest), lettered([(0, 3), (2, 4), (3, 6)]))
    == lettered([(0, 4), (3, 6), (5, 9)])
}

test "a loss by a tie only gets the hours that it needs to lose by a tie" {
  expect with_gaps(Rule(:shortest), lettered([(0, 3), (2, 4), (3, 5)]))
    == lettered([(0, 4), (3, 6), (5, 8)])
}

test "a gap can make a loss by a tie sure" {
  // B is as long as C, until it grows across the gap.
  case = case_of(Rule(:longest), lettered([(0, 1), (0, 2), (1, 3)]))
  apart = leave_gaps(case)
  expect apart.intervals == lettered([(0, 1), (0, 3), (2, 4)])
  expect not case.is_sure() and apart.is_sure()
}

test "a rate that a gap lowers is made up for, even if that takes the whole day" {
  board = weighted([(3, 4, 1), (4, 5, 1), (2, 3, 1), (0, 2, 2), (5, 7, 1), (1, 6, 5)])
  apart = with_gaps(rule_of([:best_rate, :latest_finish]), board)
  expect touching_hours(apart).is_empty() and last_end(apart) == 23
}

test "a trimmed case only goes without gaps if the slow model finds no way either" {
  set_time_limit(120s)
  board = weighted([(2, 7, 6), (4, 5, 1), (3, 4, 1), (0, 3, 3), (6, 7, 1), (5, 6, 1)])
  case = trimming_of(Rule(:best_rate), board).essentials()
  expect case.intervals == board and leave_gaps(case) == case
  expect leave_gaps_slowly(case.rule, board) == board
}

test "every case that the coach gives, for any rule, gets its gaps" {
  set_time_limit(120s)
  var cases = wrong_rules.map(puzzle => {
    trimming_of(puzzle.rule, coachs_board(puzzle).intervals).essentials()
  })

  for rule in every_rule() {
    for goal in Goal.all {
      own = build(goal, rule.preferences) else continue
      if ruling_on(own) is :wrong(board) {
        cases.push(trimming_of(rule, board.intervals).essentials())
      }
    }
  }

  expect cases.size > 900
  for case in cases {
    apart = leave_gaps(case).intervals
    expect apart.all(one => apart.all(other => one.end != other.start))
    expect loses_surely(case.rule, apart)
  }
}

// Returns how many hours were added besides the gaps.
fn expect_as_the_model(case: Counterexample) -> Int {
  apart = leave_gaps(case).intervals
  expect apart == leave_gaps_slowly(case.rule, case.intervals)
  expect touching_hours(apart).is_empty()
  last_end(apart) - last_end(case.intervals) - touching_hours(case.intervals).size
}

test "the page's wrong rules get the gaps that the slow model gives" (seed: Int) {
  var rng = random.new(seed)
  for puzzle in wrong_rules {
    case = trimming_of(puzzle.rule, losing_board(edit rng, puzzle)).essentials()
    expect leave_gaps(case).intervals == leave_gaps_slowly(case.rule, case.intervals)
  }
}

test "every rule that can be built gets the gaps that the slow model gives, and none goes without" {
  set_time_limit(120s)
  has_weights = each(false, true)
  var rng = random.new(1), touching = 0, lengthened = 0
  for rule in every_rule() {
    boards = List.filled_by(50, _ => crowded_board(edit rng, has_weights))
    for board in boards.filter(board => loses(rule, board)) {
      case = trimming_of(rule, board).essentials()
      if expect_as_the_model(case) > 0 { lengthened += 1 }
      if not touching_hours(case.intervals).is_empty() { touching += 1 }
    }
  }

  // Without these, the test could pass and have tried nothing.
  expect touching >= 1000 and lengthened >= 50
}
