// The search for a counterexample's essentials. Each cut is only a proposal, which is kept if what
// it leaves is accepted as a counterexample too, and is a sure loss if the case was one.
import ./counterexample { Counterexample, accept_as_sure, is_as_sure }
import ./cut { Cut, bulk, two_cuts_make_one }
import ./cutting { all_but, without_hour, without_units }
import ./essentials {
  has_no_lighter_group, has_no_subset_as_strong, has_nothing_to_spare, needs_every_hour,
  needs_every_interval, needs_every_unit, stays_heavy,
}
import ./interval { Id, Interval, last_end }
import ./masks { mask_of, masked, masks_reach_every_subset, selected }
import ./optimum { best_score }
import ./subset { losing_subset }

pub data Step { cut: Cut, left: Counterexample }
pub data Trimming { found: Counterexample, steps: List<Step> = [] }

// What's left after this many steps.
pub fn Trimming.after(self, count: Int) -> Counterexample {
  require 0 <= count <= @steps.size

  if count == 0 { @found } else { @steps[count - 1].left }
}

pub fn Trimming.essentials(self) -> Counterexample { @after(@steps.size) }

// What has become of an interval after this many steps, or else what it was when it was removed.
pub fn Trimming.last_seen(self, interval: Interval, count: Int) -> Interval {
  seen = @steps[..count].flat_map(step => step.left.intervals)
  seen.last_where(one => one.id == interval.id) else interval
}

pub fn trim(found: Counterexample) -> Trimming {
  spec rule = found.rule
  spec kept = result.essentials().intervals
  claim terminates
  claim result.found == found
  claim every step in result.steps {
    step.left.rule == rule and rule.score(step.left.intervals) < best_score(step.left.intervals)
  }

  // Each step comes from the one before it by the cut that it names, and is smaller.
  claim every at, step in result.steps { step.cut.leads(result.after(at), step.left) }

  // Once the case is a sure loss, it stays one to the end.
  claim every later in 0..=result.steps.size {
    every earlier in 0..later { is_as_sure(result.after(earlier), result.after(later)) }
  }

  // The end still defeats the rule, and has no interval, hour or weight to spare.
  claim rule.score(kept) < best_score(kept)
  claim has_nothing_to_spare(result.essentials())

  var steps = List<Step>(), left = copy found
  loop {
    decreases bulk(left.intervals)
    invariant every at, step in steps {
      step.cut.leads(if at == 0 { found } else { steps[at - 1].left }, step.left)
    }

    invariant left == if steps.is_empty() { found } else { steps[steps.size - 1].left }

    step = next_step(left) else return Trimming { found, steps }

    // Hours and weights come off a unit at a time, but a run of such cuts is shown as a single
    // step.
    if step.cut != :remove and steps.last()?.cut == step.cut {
      spec earlier = if steps.size == 1 { found } else { steps[steps.size - 2].left }
      proof two_cuts_make_one(step.cut, earlier, left, step.left)
      _ = steps.pop()
    }

    left = step.left
    steps.push(step)
  }
}

fn next_step(case: Counterexample) -> Step? {
  claim if result is some(step) {
    step.cut.leads(case, step.left)
  } else {
    has_nothing_to_spare(case)
  }

  if remove_one(case) is some(left) { return Step { cut: :remove, left } }
  if squeeze_an_hour(case) is some(left) { return Step { cut: :squeeze, left } }
  if lighten_one(case) is some(left) { return Step { cut: :lighten, left } }

  // These two try every subset, so they're kept for last.
  if remove_several(case) is some(left) { return Step { cut: :remove, left } }
  Step { cut: :lighten, left: try lighten_several(case) }
}

fn remove_one(case: Counterexample) -> Counterexample? {
  claim if result is some(smaller) {
    Cut.remove.leads(case, smaller)
  } else {
    needs_every_interval(case)
  }

  for at in 0..case.intervals.size {
    if accept_as_sure(case, all_but(case.intervals, at)) is some(smaller) { return smaller }
  }

  none
}

// Some intervals can only go together.
fn remove_several(case: Counterexample) -> Counterexample? {
  claim if result is some(smaller) {
    Cut.remove.leads(case, smaller)
  } else {
    has_no_subset_as_strong(case)
  }

  losing_subset(case, must_be_as_sure: true)
}

fn squeeze_an_hour(case: Counterexample) -> Counterexample? {
  claim if result is some(smaller) {
    Cut.squeeze.leads(case, smaller)
  } else {
    needs_every_hour(case)
  }

  for hour in 0..last_end(case.intervals) {
    squeezed = without_hour(case.intervals, hour) else continue
    if accept_reshaped(case, squeezed) is some(smaller) { return smaller }
  }

  none
}

fn lighten_one(case: Counterexample) -> Counterexample? {
  claim if result is some(smaller) {
    Cut.lighten.leads(case, smaller)
  } else {
    needs_every_unit(case)
  }

  for one in case.intervals {
    lighter = without_units(case.intervals, [one]) else continue
    if accept_reshaped(case, lighter) is some(smaller) { return smaller }
  }

  none
}

// Some weights can only come down together.
fn lighten_several(case: Counterexample) -> Counterexample? {
  claim if result is some(smaller) {
    Cut.lighten.leads(case, smaller)
  } else {
    has_no_lighter_group(case)
  }

  heavy = case.intervals.filter(one => one.weight > 1)
  prove every ids: List<Id> {
    selected(heavy, mask_of(heavy, ids)) == heavy.filter(one => ids.has(one.id))
  } by {
    masks_reach_every_subset(heavy, ids)
  }

  for mask in 0..2.pow(heavy.size) {
    invariant every ids: List<Id> {
      if mask_of(heavy, ids) < mask { stays_heavy(case, heavy.filter(one => ids.has(one.id))) }
    }

    lighter = without_units(case.intervals, masked(heavy, mask)) else continue

    // The group isn't empty, and comes from the case.
    prove bulk(lighter) < bulk(case.intervals)
    if accept_reshaped(case, lighter) is some(smaller) { return smaller }
  }

  none
}

// Smaller numbers aren't worth a new tie, which would make the rule look unlucky instead of wrong.
fn accept_reshaped(case: Counterexample, reshaped: [Interval]) -> Counterexample? {
  smaller = try accept_as_sure(case, reshaped)
  if count_ties(smaller) > count_ties(case) { none } else { smaller }
}

fn count_ties(case: Counterexample) -> Int {
  case.rule.turns(case.intervals).sum(turn => turn.ties.size)
}
