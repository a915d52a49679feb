import ../core/greedy { Rule }
import ../core/interval { lettered, weighted }
import ../core/samples { rule_of, trimming_of }

fn captions(rule: Rule, intervals: [Interval]) -> List<Text> {
  trimming = trimming_of(rule, intervals)
  List.filled_by(trimming.steps.size + 1, cuts => tell_cut(trimming, cuts))
}

test "each kind of cut has its own caption, with the scores that it leaves" {
  expect captions(Rule(:earliest_finish), weighted([(3, 8, 4), (5, 20, 9), (21, 24, 2)])) == [
    "Here are your 3 intervals. The rule loses, 6 to 11.",
    "Take away C, and the rule still loses, 4 to 9.",
    "Squeeze out the spare hours, and the rule still loses, 4 to 9.",
    "Lower the weights, and the rule still loses, 1 to 2.",
  ]
}

test "intervals that go together are named together" {
  said = captions(
    Rule(:fewest_overlaps),
    lettered([
      (6, 8), (7, 8), (0, 1), (2, 4), (0, 2), (0, 1), (5, 8), (1, 3), (3, 5), (5, 7), (4, 6),
      (0, 2),
    ]),
  )
  expect said[1] == "Take away A and B, and the rule still loses, 3 to 4."
}

fn told(rule: Rule, intervals: [Interval]) -> List<Text> {
  rule.turns(intervals).map(turn => tell_turn(rule, turn))
}

test "only a turn that had a tie says so" {
  expect told(Rule(:shortest), lettered([(0, 2), (1, 3), (5, 8)]))
    == ["Takes A (2 hours) on a tie, which rules out B.", "Takes C (3 hours)."]
}

test "a turn gives its pick's value on each preference, in the rule's order" {
  intervals = lettered([(0, 2), (1, 4), (3, 5), (6, 9), (7, 8)])
  expect told(rule_of([:most_overlaps, :shortest]), intervals) == [
    "Takes B (2 overlaps, 3 hours), which rules out A and C.",
    "Takes E (1 overlap, 1 hour), which rules out D.",
  ]
  expect told(rule_of([:lightest, :latest_finish, :earliest_start]), weighted([(2, 7, 4)]))
    == ["Takes A (weight 4, ends at 7, starts at 2)."]
}

test "overlaps are given as they were at that turn" {
  expect told(Rule(:fewest_overlaps), lettered([(0, 2), (1, 4), (3, 5)]))[1]
    == "Takes C (0 overlaps)."
}

test "a rate says so when it's rounded" {
  expect told(Rule(:best_rate), weighted([(0, 1, 2), (1, 3, 3), (3, 6, 2), (6, 14, 1)])) == [
    "Takes A (2 per hour).",
    "Takes B (1.5 per hour).",
    "Takes C (about 0.67 per hour).",
    "Takes D (about 0.13 per hour).",
  ]
}
