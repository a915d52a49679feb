import ../core/counterexample { accept }
import ../core/greedy { Rule }
import ../core/interval { lettered, weighted }
import ../core/trim { trim }

fn captions(rule: Rule, intervals: [Interval]) -> List<Text> {
  trimming = trim(accept(rule, intervals) else panic("the test's board should defeat the rule"))
  List.filled_by(trimming.steps.size + 1, cuts => tell_cut(trimming, cuts))
}

test "each kind of cut has its own caption, with the scores that it leaves" {
  expect captions(Rule(:earliest_finish), weighted([(3, 8, 4), (5, 20, 9), (21, 24, 2)])) == [
    "Here are your 3 intervals. The rule loses, 6 to 11.",
    "Take away C, and the rule still loses, 4 to 9.",
    "Squeeze out the spare hours, and the rule still loses, 4 to 9.",
    "Lower the weights, and the rule still loses, 1 to 2.",
  ]
}

test "intervals that go together are named together" {
  told = captions(
    Rule(:fewest_overlaps),
    lettered([
      (6, 8), (7, 8), (0, 1), (2, 4), (0, 2), (0, 1), (5, 8), (1, 3), (3, 5), (5, 7), (4, 6),
      (0, 2),
    ]),
  )
  expect told[1] == "Take away A and B, and the rule still loses, 3 to 4."
}

test "only a turn that had a tie says so" {
  turns = Rule(:shortest).turns(lettered([(0, 2), (1, 3), (5, 8)]))
  expect turns.map(turn => tell_turn(turn)) == ["Takes A on a tie, which rules out B.", "Takes C."]
}
