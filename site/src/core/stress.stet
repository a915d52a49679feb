// Tests the rules on random boards, as a contestant would before handing one in.
import random { Rng }
import ./counterexample { Counterexample, accept }
import ./greedy { Rule }
import ./interval { Interval, day_end, max_intervals, max_weight }

pub const round_size = 500

// `round` has a verdict for each test of the latest round, and the counts are over all rounds.
pub data Tally {
  rule: Rule,
  round: List<Bool> = [],
  tests: Int = 0,
  failures: Int = 0,
  last_failure: Counterexample? = none,
}

pub fn Tally.judge(edit self, intervals: [Interval]) {
  found = accept(@rule, intervals)
  @round.push(found is none)
  @tests += 1
  if found is not none {
    @failures += 1
    @last_failure = found
  }
}

pub fn random_board(edit rng: Rng, has_weights: Bool = false) -> List<Interval> {
  List.filled_by(max_intervals, id => {
    length = rng.between(2, 8)
    start = rng.between(0, day_end - length)
    Interval {
      id,
      start,
      end: start + length,
      weight: if has_weights { rng.between(1, max_weight) } else { 1 },
    }
  })
}
