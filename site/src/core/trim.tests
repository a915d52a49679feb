import random
import ./counterexample { accept }
import ./greedy { Rule }
import ./interval { day_end, lettered, weighted }
import ./model { loses, loses_surely, ties_met }
import ./samples {
  Sketch, best_by_brute_force, board_of, coachs_board, crowded_board, every_rule, losing_board,
  names, rule_of, subsets, trimming_of, wrong_rules,
}
import ./stress { random_board }

test "bystanders go one at a time, and then the spare hours" {
  trimming =
    trimming_of(Rule(:earliest_start), lettered([(2, 16), (4, 7), (9, 13), (18, 20), (21, 24)]))
  expect trimming.steps.map(step => step.cut) == [:remove, :remove, :squeeze]
  expect trimming.essentials().intervals == lettered([(0, 3), (1, 2), (2, 3)])
}

test "the shortest interval stays strictly the shortest" {
  trimming = trimming_of(Rule(:shortest), lettered([(1, 11), (9, 14), (12, 23)]))
  expect trimming.essentials().intervals == lettered([(0, 3), (2, 4), (3, 6)])
}

test "weights come down as far as they can" {
  trimming = trimming_of(Rule(:earliest_finish), weighted([(3, 8, 4), (5, 20, 9)]))
  expect trimming.essentials().intervals == weighted([(0, 1, 1), (0, 2, 2)])
}

test "weights come down together, in one step, when none can come down alone" {
  // Singly, they stop at 2, 7 and 6.
  trimming = trimming_of(Rule(:heaviest), coachs_board(:heaviest).intervals)
  expect trimming.steps.map(step => step.cut) == [:remove, :remove, :squeeze, :lighten]
  expect trimming.essentials().intervals == weighted([(0, 1, 2), (0, 2, 3), (1, 2, 2)])
}

test "weights stay if they can only come down by adding a tie" {
  // At 1, 2 and 2, the rule would still lose, but B would tie with C.
  expect loses(Rule(:heaviest), weighted([(0, 1, 1), (0, 2, 2), (1, 2, 2)]))
  expect trimming_of(Rule(:heaviest), weighted([(0, 1, 2), (0, 2, 3), (1, 2, 2)])).steps.is_empty()
}

test "two intervals go together when neither can go alone" {
  trimming = trimming_of(
    Rule(:fewest_overlaps),
    lettered([
      (0, 1), (0, 1), (0, 2), (0, 2), (1, 3), (2, 4), (3, 5), (4, 6), (5, 6), (5, 7), (6, 7),
      (6, 7),
    ]),
  )
  expect trimming.after(1).intervals.size == 10
}

test "a case that's already bare takes no steps" {
  expect trimming_of(Rule(:shortest), lettered([(0, 3), (2, 4), (3, 6)])).steps.is_empty()
}

test "the coach's sure loss for fewest overlaps keeps all 11 intervals" {
  trimming = trimmed_with_checks(Rule(:fewest_overlaps), coachs_board(:fewest_overlaps).intervals)
  kept = trimming.essentials().intervals
  expect trimming.steps.map(step => step.cut) == [:squeeze]
  expect kept.size == 11 and trimming.essentials().is_sure()
  expect Rule(:fewest_overlaps).score(kept) == 3 and best_score(kept) == 4
}

test "an interval stays if the rule would only lose by a tie without it" {
  trimming =
    trimmed_with_checks(Rule(:heaviest), weighted([(1, 5, 5), (2, 4, 4), (2, 3, 3), (3, 4, 4)]))
  expect names(trimming.essentials().intervals) == "ACD" and trimming.essentials().is_sure()
  expect trimming.essentials().intervals.map(one => (one.start, one.end, one.weight))
    == [(0, 2, 3), (0, 1, 2), (1, 2, 2)]
}

test "a loss by a tie is still cut, and needn't become a sure one" {
  bare = lettered([(0, 3), (2, 4), (3, 5)])
  expect trimming_of(Rule(:shortest), bare).steps.is_empty()
  expect trimming_of(Rule(:shortest), lettered([(1, 4), (3, 5), (4, 6), (9, 10)]))
      .essentials().intervals
    == bare
}

test "a case that becomes a sure loss along the way stays one" {
  // Taking A first is lucky. With A gone, B is all that stops E from being lucky too.
  trimming = trimmed_with_checks(
    Rule(:heaviest),
    weighted([(3, 6, 5), (1, 5, 5), (2, 4, 4), (2, 3, 3), (3, 4, 4)]),
  )
  expect not trimming.found.is_sure() and trimming.steps.all(step => step.left.is_sure())
  expect trimming.steps[..2].map(step => names(step.left.intervals)) == ["BCDE", "BDE"]
}

test "a full board whose nine bystanders all tie is trimmed without trying each order" {
  bystanders = List.filled_by(9, at => Interval { id: 3 + at, start: 6 + 2 * at, end: 7 + 2 * at })
  bare = lettered([(0, 3), (2, 4), (3, 6)])
  trimming = trimming_of(Rule(:shortest), bare + bystanders)
  expect trimming.essentials().intervals == bare
  expect trimming.found.is_sure() and trimming.steps.all(step => step.left.is_sure())
}

// Whether these intervals defeat the rule, and do so under any ties if the case does.
fn loses_as_surely(rule: Rule, case: [Interval], intervals: [Interval]) -> Bool {
  loses(rule, intervals) and (loses_surely(rule, intervals) or not loses_surely(rule, case))
}

test "every step defeats the rule, and no part of the end does so as surely" (
  rule: Rule,
  sketches: List<Sketch>,
  has_weights: Bool,
) {
  found = accept(rule, board_of(sketches, has_weights)) else return
  trimming = trim(found)
  for step in trimming.steps {
    expect rule.score(step.left.intervals) < best_by_brute_force(step.left.intervals)
  }

  kept = trimming.essentials().intervals
  expect kept.all(interval => names(found.intervals).contains(interval.name()))
  expect subsets(kept).count(subset => loses_as_surely(rule, kept, subset)) == 1
}

// Each board that's left when one hour is cut out of the day, unless an interval would vanish.
fn an_hour_shorter(intervals: [Interval]) -> List<List<Interval>> {
  var boards = List<List<Interval>>()
  for cut in 0..day_end {
    hours = List.filled_by(day_end, hour => hour).filter(hour => hour != cut)
    board = intervals.filter_map(interval => {
      start = hours.count(hour => hour < interval.start)
      end = hours.count(hour => hour < interval.end)
      if start < end { some(Interval { ..interval, start, end }) } else { none }
    })

    if board.size == intervals.size and board != intervals { boards.push(board) }
  }

  boards
}

// Each board that's left when a group of intervals each lose a unit of weight.
fn a_unit_lighter(intervals: [Interval]) -> List<List<Interval>> {
  groups = subsets(intervals).filter(group => group.size > 0 and group.all(one => one.weight > 1))
  groups.map(group => {
    intervals.map(one => if group.has(one) {
      Interval { ..one, weight: one.weight - 1 }
    } else {
      one
    })
  })
}

fn expect_cut(cut: Cut, rule: Rule, from: [Interval], to: [Interval]) {
  expect to != from and loses_as_surely(rule, from, to)
  if cut == :remove {
    expect to == from.filter(interval => to.has(interval))
    return
  }

  expect names(to) == names(from) and ties_met(rule, to) <= ties_met(rule, from)
  var times: List<(Int, Int)> = [(0, 0)]
  for at, now in to {
    times += [(from[at].start, now.start), (from[at].end, now.end)]
    expect if cut == :squeeze {
      now.weight == from[at].weight
    } else {
      now.weight <= from[at].weight
    }
  }

  // A squeeze may bring two times closer, but never parts them or changes their order.
  for (was, now) in times {
    expect cut == :squeeze or now == was
    expect times.all(((later, moved)) => later < was or 0 <= moved - now <= later - was)
  }
}

fn trimmed_with_checks(rule: Rule, intervals: [Interval]) -> Trimming {
  trimming = trimming_of(rule, intervals)
  var kept: List<Interval> = intervals
  for step in trimming.steps {
    expect_cut(step.cut, rule, kept, step.left.intervals)
    kept = step.left.intervals
  }

  expect trimming.essentials().intervals == kept
  expect subsets(kept).filter(subset => loses_as_surely(rule, kept, subset)) == [kept]
  for smaller in an_hour_shorter(kept) + a_unit_lighter(kept) {
    expect not loses_as_surely(rule, kept, smaller)
      or ties_met(rule, smaller) > ties_met(rule, kept)
  }

  trimming
}

test "for every wrong rule, each step is the cut that it names, and nothing spare is left" (
  seed: Int,
) {
  var rng = random.new(seed)
  for puzzle in wrong_rules {
    _ = trimmed_with_checks(puzzle.rule, losing_board(edit rng, puzzle))
  }
}

test "the random tests that defeat fewest overlaps are trimmed, some by several intervals at once" {
  set_time_limit(120s)
  var rng = random.new(1), cases = 0, joint_removals = 0
  for _ in 0..150_000 {
    intervals = random_board(edit rng)
    if accept(Rule(:fewest_overlaps), intervals) is none { continue }
    trimming = trimmed_with_checks(Rule(:fewest_overlaps), intervals)
    cases += 1
    for at, step in trimming.steps {
      if step.left.intervals.size < trimming.after(at).intervals.size - 1 { joint_removals += 1 }
    }
  }

  // Without these, the test could pass and have tried nothing.
  expect cases >= 40
  expect joint_removals >= 2
}

test "longest first trims to a sure loss of three intervals" {
  trimming = trimmed_with_checks(Rule(:longest), lettered([(0, 4), (2, 10), (8, 12), (14, 16)]))
  expect trimming.essentials().intervals == lettered([(0, 1), (0, 2), (1, 2)])
  expect trimming.essentials().is_sure()
}

test "a second preference can make a loss sure, and leave nothing to cut" {
  bare = lettered([(0, 3), (2, 4), (3, 5)])
  expect accept(rule_of([:shortest, :latest_start]), bare) is none
  trimming = trimmed_with_checks(rule_of([:shortest, :earliest_start]), bare)
  expect trimming.found.is_sure() and trimming.steps.is_empty()
}

test "latest start first, with weights, trims to a sure loss of two intervals" {
  trimming = trimmed_with_checks(Rule(:latest_start), weighted([(0, 2, 5), (1, 3, 2), (4, 6, 1)]))
  expect trimming.essentials().intervals == weighted([(0, 2, 2), (1, 2, 1)])
  expect trimming.essentials().is_sure()
}

// Each rule gets a loss of each kind, if its boards have one. The counts show that many do.
test "every rule that can be built is judged and trimmed as the slow model says" {
  set_time_limit(120s)
  has_weights = each(false, true)
  var rng = random.new(1), sure = 0, by_a_tie = 0
  for rule in every_rule() {
    boards = List.filled_by(100, _ => crowded_board(edit rng, has_weights))
    lost = boards.filter(board => loses(rule, board))
    expect boards.filter(board => accept(rule, board) is not none) == lost
    for is_sure in [false, true] {
      board = lost.first_where(board => loses_surely(rule, board) == is_sure) else continue
      expect trimmed_with_checks(rule, board).found.is_sure() == is_sure
      if is_sure { sure += 1 } else { by_a_tie += 1 }
    }
  }

  expect sure >= 400 and by_a_tie >= 30
}
