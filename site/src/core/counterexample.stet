import ./greedy { Rule }
import ./interval { Interval, is_schedule, score }
import ./luck { could_play, luckiest_picks }
import ./optimum { best_schedule, best_score }

// Intervals on which a rule scores strictly below the exact optimum. Only `accept` can make one.
pub type Counterexample { pub readonly rule: Rule, pub readonly intervals: List<Interval> }
  claim @rule.score(@intervals) < best_score(@intervals)

pub fn accept(rule: Rule, intervals: [Interval]) -> Counterexample? {
  claim (result is not none) == (rule.score(intervals) < best_score(intervals))
  claim if result is some(found) { found.rule == rule and found.intervals == intervals }

  // A rule is never let off with more than the picks that the page shows for it are worth.
  claim if result is none { score(rule.picks(intervals)) >= best_score(intervals) }

  if rule.score(intervals) < best_score(intervals) {
    Counterexample { rule, intervals }
  } else {
    none
  }
}

// The rule scores below the optimum however each tie is settled. Any other case loses by a tie.
pub spec fn is_sure_loss(case: Counterexample) -> Bool {
  every picks: List<Interval> {
    if could_play(case.rule, picks, case.intervals) { score(picks) < best_score(case.intervals) }
  }
}

pub fn Counterexample.is_sure(self) -> Bool {
  claim result == is_sure_loss(self)

  score(luckiest_picks(@rule, @intervals)) < best_score(@intervals)
}

// No rule is ever blamed falsely: there's a legal schedule to show that does better.
pub proof fn has_a_better_schedule(found: Counterexample) {
  claim is_schedule(best_schedule(found.intervals), found.intervals)
    and score(best_schedule(found.intervals)) > score(found.rule.picks(found.intervals))
}
