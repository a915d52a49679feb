// The three cuts of a trimming, and what the caption of each one promises.
import ./counterexample { Counterexample, is_as_sure }
import ./interval { Interval }

pub type Cut = remove | squeeze | lighten

// `to` is smaller than `from`, loses as surely, and comes from it by this kind of cut and no other.
pub spec fn Cut.leads(self, from: Counterexample, to: Counterexample) -> Bool {
  to.rule == from.rule
    and bulk(to.intervals) < bulk(from.intervals)
    and is_as_sure(from, to)
    and match self {
      :remove => has_fewer(from.intervals, to.intervals)
      :squeeze => is_squeezed(from.intervals, to.intervals) and ties_in(to) <= ties_in(from)
      :lighten => is_lightened(from.intervals, to.intervals) and ties_in(to) <= ties_in(from)
    }
}

// Every cut makes this smaller, which is why a trimming ends.
pub spec fn bulk(intervals: [Interval]) -> Int {
  intervals.sum(interval => interval.end + interval.weight)
}

// Some intervals have gone, and none has been changed, added or repeated.
pub spec fn has_fewer(from: [Interval], to: [Interval]) -> Bool {
  to.size < from.size
    and every interval: Interval { to.count_of(interval) <= from.count_of(interval) }
}

// Hours have been cut out of the day, and each interval keeps its letter and its weight.
pub spec fn is_squeezed(from: [Interval], to: [Interval]) -> Bool {
  to.size == from.size
    and (every at in 0..to.size {
      to[at].id == from[at].id
        and to[at].weight == from[at].weight
        and to[at].start <= from[at].start
    })
    and every a in 0..to.size {
      every b in 0..to.size {
        is_narrowed(from[a].start - from[b].start, to[a].start - to[b].start)
          and is_narrowed(from[a].end - from[b].start, to[a].end - to[b].start)
          and is_narrowed(from[a].end - from[b].end, to[a].end - to[b].end)
      }
    }
}

// The gap between two times may close, but it never widens, and they never change places.
spec fn is_narrowed(was: Int, now: Int) -> Bool { 0 <= now <= was or was <= now <= 0 }

// No weight has gone up, and nothing but weights has changed.
pub spec fn is_lightened(from: [Interval], to: [Interval]) -> Bool {
  to.size == from.size and every at in 0..to.size {
    to[at].weight <= from[at].weight
      and (to[at].id, to[at].start, to[at].end) == (from[at].id, from[at].start, from[at].end)
  }
}

// Each interval that the rule liked as much as its pick counts once, at every turn.
pub spec fn ties_in(case: Counterexample) -> Int {
  case.rule.turns(case.intervals).sum(turn => turn.ties.size)
}

pub proof fn two_cuts_make_one(
  cut: Cut,
  first: Counterexample,
  second: Counterexample,
  third: Counterexample,
) {
  require cut.leads(first, second) and cut.leads(second, third)
  claim cut.leads(first, third)
}
