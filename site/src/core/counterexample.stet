import ./greedy { Rule }
import ./interval { Interval, is_schedule, score }
import ./luck { could_play, luckiest_picks }
import ./optimum { best_schedule, best_score }

// Intervals on which a rule scores strictly below the exact optimum. Only `accept` can make one.
pub type Counterexample { pub readonly rule: Rule, pub readonly intervals: List<Interval> }
  claim @rule.score(@intervals) < best_score(@intervals)

pub fn accept(rule: Rule, intervals: [Interval]) -> Counterexample? {
  claim (result is not none) == (rule.score(intervals) < best_score(intervals))
  claim if result is some(found) { found.rule == rule and found.intervals == intervals }

  // A rule is never let off with more than the picks that the page shows for it are worth.
  claim if result is none { score(rule.picks(intervals)) >= best_score(intervals) }

  if rule.score(intervals) < best_score(intervals) {
    Counterexample { rule, intervals }
  } else {
    none
  }
}

// The rule scores below the optimum however each tie is settled. Any other case loses by a tie.
pub spec fn is_sure_loss(rule: Rule, intervals: [Interval]) -> Bool {
  every picks: List<Interval> {
    if could_play(rule, picks, intervals) { score(picks) < best_score(intervals) }
  }
}

pub fn Counterexample.is_sure(self) -> Bool {
  claim result == is_sure_loss(@rule, @intervals)

  score(luckiest_picks(@rule, @intervals)) < best_score(@intervals)
}

pub spec fn is_as_sure(from: Counterexample, to: Counterexample) -> Bool {
  if is_sure_loss(from.rule, from.intervals) { is_sure_loss(to.rule, to.intervals) }
}

// On these intervals, either the rule would be right, or a sure loss would become one by a tie.
pub spec fn weakens(case: Counterexample, left: [Interval]) -> Bool {
  if accept(case.rule, left) is some(changed) { not is_as_sure(case, changed) }
}

// Students settle ties in their own ways, so a case that defeats them all has to go on doing so.
pub fn accept_as_sure(case: Counterexample, left: [Interval]) -> Counterexample? {
  claim (result is none) == weakens(case, left)
  claim if result is some(changed) {
    accept(case.rule, left) == changed and is_as_sure(case, changed)
  }

  changed = try accept(case.rule, left)
  if changed.is_sure() or not case.is_sure() { changed } else { none }
}

// No rule is ever blamed falsely: there's a legal schedule to show that does better.
pub proof fn has_a_better_schedule(found: Counterexample) {
  claim is_schedule(best_schedule(found.intervals), found.intervals)
    and score(best_schedule(found.intervals)) > score(found.rule.picks(found.intervals))
}
