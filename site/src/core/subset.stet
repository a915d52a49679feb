// Tries every subset of a counterexample, both to trim it and to say whether any interval is spare.
import ./counterexample { Counterexample, accept, accept_as_sure, is_as_sure, weakens }
import ./cut { bulk, has_fewer }
import ./interval { Id, Interval }
import ./masks { mask_of, masked, masks_reach_every_subset, selected }

// Fewer of these intervals that still defeat the rule, if there are any.
pub fn losing_subset(case: Counterexample, must_be_as_sure: Bool) -> Counterexample? {
  claim if result is some(smaller) {
    accept(case.rule, smaller.intervals) == smaller
      and has_fewer(case.intervals, smaller.intervals)
      and bulk(smaller.intervals) < bulk(case.intervals)
      and (not must_be_as_sure or is_as_sure(case, smaller))
  }

  claim if result is none {
    every ids: List<Id> {
      if any one in case.intervals { not ids.has(one.id) } {
        will_not_do(case, case.intervals.filter(one => ids.has(one.id)), must_be_as_sure)
      }
    }
  }

  for mask in 0..2.pow(case.intervals.size) - 1 {
    invariant every ids: List<Id> {
      if mask_of(case.intervals, ids) < mask {
        will_not_do(case, case.intervals.filter(one => ids.has(one.id)), must_be_as_sure)
      }
    }

    prove every ids: List<Id> {
      selected(case.intervals, mask_of(case.intervals, ids))
        == case.intervals.filter(one => ids.has(one.id))
    } by {
      masks_reach_every_subset(case.intervals, ids)
    }

    fewer = masked(case.intervals, mask)
    found = if must_be_as_sure { accept_as_sure(case, fewer) } else { accept(case.rule, fewer) }
    if found is not none { return found }
  }

  none
}

spec fn will_not_do(case: Counterexample, fewer: [Interval], must_be_as_sure: Bool) -> Bool {
  if must_be_as_sure { weakens(case, fewer) } else { accept(case.rule, fewer) is none }
}

// Whether fewer of these intervals would defeat the rule at all, even if only by a tie. A
// trimming's last caption says so.
pub fn has_losing_subset(case: Counterexample) -> Bool {
  claim result or every ids: List<Id> {
    if any one in case.intervals { not ids.has(one.id) } {
      accept(case.rule, case.intervals.filter(one => ids.has(one.id))) is none
    }
  }

  claim if result {
    any fewer: List<Interval> {
      has_fewer(case.intervals, fewer) and accept(case.rule, fewer) is not none
    }
  }

  losing_subset(case, must_be_as_sure: false) is not none
}
