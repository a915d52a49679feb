// Trims a counterexample to its essentials. Each cut is only a proposal, which is kept if what it
// leaves is accepted as a counterexample too.
import ./counterexample { Counterexample, accept }
import ./interval { Hour, Interval, last_end }
import ./optimum { best_score }

pub type Cut = remove | squeeze | lighten
pub data Step { cut: Cut, left: Counterexample }
pub data Trimming { found: Counterexample, steps: List<Step> = [] }

// What's left after this many steps.
pub fn Trimming.after(self, count: Int) -> Counterexample {
  require 0 <= count <= @steps.size

  if count == 0 { @found } else { @steps[count - 1].left }
}

pub fn Trimming.essentials(self) -> Counterexample { @after(@steps.size) }

pub fn trim(found: Counterexample) -> Trimming {
  spec rule = found.rule
  spec kept = result.essentials().intervals
  claim result.found == found
  claim every step in result.steps {
    step.left.rule == rule and rule.score(step.left.intervals) < best_score(step.left.intervals)
  }

  // The end still defeats the rule, and wouldn't if any one interval were taken away.
  claim rule.score(kept) < best_score(kept)
  claim needs_every_interval(result.essentials())

  var steps = List<Step>(), left = copy found
  loop {
    invariant left == if steps.is_empty() { found } else { steps[steps.size - 1].left }

    step = next_step(left) else return Trimming { found, steps }

    // Hours and weights come off one at a time, but a run of them is shown as a single step.
    if step.cut != :remove and steps.last()?.cut == step.cut { _ = steps.pop() }
    left = step.left
    steps.push(step)
  }
}

fn next_step(case: Counterexample) -> Step? {
  claim if result is some(step) { step.left.rule == case.rule } else { needs_every_interval(case) }

  if remove_one(case) is some(left) { return Step { cut: :remove, left } }
  if squeeze_an_hour(case) is some(left) { return Step { cut: :squeeze, left } }
  if lighten_one(case) is some(left) { return Step { cut: :lighten, left } }
  Step { cut: :remove, left: try remove_several(case) }
}

pub spec fn needs_every_interval(case: Counterexample) -> Bool {
  every at in 0..case.intervals.size { accept(case.rule, all_but(case.intervals, at)) is none }
}

fn all_but(intervals: [Interval], at: Int) -> List<Interval> {
  require 0 <= at < intervals.size
  claim result == intervals.without(at)

  intervals[..at] + intervals[at + 1..]
}

fn remove_one(case: Counterexample) -> Counterexample? {
  claim if result is some(smaller) { smaller.rule == case.rule } else { needs_every_interval(case) }

  for at in 0..case.intervals.size {
    if accept(case.rule, all_but(case.intervals, at)) is some(smaller) { return smaller }
  }

  none
}

// Some intervals can only go together. This tries every subset, so it's kept for last.
fn remove_several(case: Counterexample) -> Counterexample? {
  for mask in 0..2.pow(case.intervals.size) - 1 {
    var subset = List<Interval>()
    for at, interval in case.intervals {
      if (mask >> at) & 1 == 1 { subset.push(interval) }
    }

    if accept(case.rule, subset) is some(smaller) { return smaller }
  }

  none
}

fn squeeze_an_hour(case: Counterexample) -> Counterexample? {
  for hour in 0..last_end(case.intervals) {
    if case.intervals.any(interval => interval.start == hour and interval.length() == 1) {
      continue
    }

    squeezed = case.intervals.map(interval => Interval {
      ..interval,
      start: skipping(hour, interval.start),
      end: skipping(hour, interval.end),
    })

    if accept_reshaped(case, squeezed) is some(smaller) { return smaller }
  }

  none
}

// Where a time falls once the hour that starts at `hour` is cut out of the day.
fn skipping(hour: Hour, time: Hour) -> Hour {
  if time > hour { time - 1 } else { time }
}

fn lighten_one(case: Counterexample) -> Counterexample? {
  for at, interval in case.intervals {
    if interval.weight == 1 { continue }
    var lighter = copy case.intervals
    lighter[at].weight -= 1
    if accept_reshaped(case, lighter) is some(smaller) { return smaller }
  }

  none
}

// Smaller numbers aren't worth a new tie, which would make the rule look unlucky instead of wrong.
fn accept_reshaped(case: Counterexample, reshaped: [Interval]) -> Counterexample? {
  smaller = try accept(case.rule, reshaped)
  if count_ties(smaller) > count_ties(case) { none } else { smaller }
}

fn count_ties(case: Counterexample) -> Int {
  case.rule.turns(case.intervals).sum(turn => turn.ties.size)
}
