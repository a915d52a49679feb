// What a finished trimming must satisfy.
import ./counterexample { Counterexample, accept, weakens }
import ./cut { ties_in }
import ./cutting { all_but, without_hour, without_units }
import ./interval { Id, Interval, last_end }

// `needs_every_interval` and `needs_every_unit` aren't special cases of the two about groups. A
// group is chosen by letter, and `accept` takes any list, in which intervals may share a letter.
// Then no group singles one of them out.
pub spec fn has_nothing_to_spare(case: Counterexample) -> Bool {
  needs_every_interval(case)
    and has_no_subset_as_strong(case)
    and needs_every_hour(case)
    and needs_every_unit(case)
    and has_no_lighter_group(case)
}

pub spec fn needs_every_interval(case: Counterexample) -> Bool {
  every at in 0..case.intervals.size { weakens(case, all_but(case.intervals, at)) }
}

// Whichever letters are kept, they make a weaker case unless they're the whole of it.
pub spec fn has_no_subset_as_strong(case: Counterexample) -> Bool {
  every ids: List<Id> {
    if any one in case.intervals { not ids.has(one.id) } {
      weakens(case, case.intervals.filter(one => ids.has(one.id)))
    }
  }
}

pub spec fn needs_every_hour(case: Counterexample) -> Bool {
  every hour in 0..last_end(case.intervals) {
    if without_hour(case.intervals, hour) is some(squeezed) { spoils(case, squeezed) }
  }
}

pub spec fn needs_every_unit(case: Counterexample) -> Bool {
  every one in case.intervals { stays_heavy(case, [one]) }
}

// Whichever letters are chosen, they can't each lose a unit of weight at once.
pub spec fn has_no_lighter_group(case: Counterexample) -> Bool {
  every ids: List<Id> {
    stays_heavy(case, case.intervals.filter(one => one.weight > 1).filter(one => ids.has(one.id)))
  }
}

pub spec fn stays_heavy(case: Counterexample, group: [Interval]) -> Bool {
  if without_units(case.intervals, group) is some(lighter) { spoils(case, lighter) }
}

// These intervals would either weaken the case or have more ties.
spec fn spoils(case: Counterexample, reshaped: [Interval]) -> Bool {
  if accept(case.rule, reshaped) is some(smaller) {
    weakens(case, reshaped) or ties_in(smaller) > ties_in(case)
  }
}
