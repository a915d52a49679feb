import ./greedy { Rule }
import ./interval { lettered, weighted }
import ./samples { Sketch, best_by_brute_force, board_of, names, subsets }

fn trimmed(rule: Rule, intervals: [Interval]) -> Trimming {
  trim(accept(rule, intervals) else panic("the test's board should defeat the rule"))
}

test "bystanders go one at a time, and then the spare hours" {
  trimming = trimmed(:earliest_start, lettered([(2, 16), (4, 7), (9, 13), (18, 20), (21, 24)]))
  expect trimming.steps.map(step => step.cut) == [:remove, :remove, :squeeze]
  expect trimming.essentials().intervals == lettered([(0, 3), (1, 2), (2, 3)])
}

test "the shortest interval stays strictly the shortest" {
  trimming = trimmed(:shortest, lettered([(1, 11), (9, 14), (12, 23)]))
  expect trimming.essentials().intervals == lettered([(0, 3), (2, 4), (3, 6)])
}

test "weights come down as far as they can" {
  trimming = trimmed(:earliest_finish, weighted([(3, 8, 4), (5, 20, 9)]))
  expect trimming.essentials().intervals == weighted([(0, 1, 1), (0, 2, 2)])
}

test "two intervals go together when neither can go alone" {
  trimming = trimmed(:fewest_overlaps, lettered([
    (0, 1), (0, 1), (0, 2), (0, 2), (1, 3), (2, 4), (3, 5), (4, 6), (5, 6), (5, 7), (6, 7), (6, 7),
  ]))
  expect trimming.after(1).intervals.size == 10
}

test "a case that's already bare takes no steps" {
  expect trimmed(:shortest, lettered([(0, 3), (2, 4), (3, 6)])).steps.is_empty()
}

test "every step defeats the rule, and no part of the end does" (
  rule: Rule,
  sketches: List<Sketch>,
  has_weights: Bool,
) {
  found = accept(rule, board_of(sketches, has_weights)) else return
  trimming = trim(found)
  for step in trimming.steps {
    expect rule.score(step.left.intervals) < best_by_brute_force(step.left.intervals)
  }

  kept = trimming.essentials().intervals
  expect kept.all(interval => names(found.intervals).contains(interval.name()))
  expect subsets(kept).count(subset => accept(rule, subset) is not none) == 1
}
