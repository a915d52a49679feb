// Numbers the subsets of a board, so that a loop can try them all.
import ./cut { bulk, has_fewer }
import ./interval { Id, Interval }

// The intervals whose bits are set in the mask, where the lowest bit is the first interval's.
pub fn masked(intervals: [Interval], mask: Int) -> List<Interval> {
  proved require 0 <= mask < 2.pow(intervals.size)
  claim result == selected(intervals, mask)
  claim every one in result { intervals.has(one) }
  claim if mask < Int(2).power(intervals.size) - 1 {
    has_fewer(intervals, result) and bulk(result) < bulk(intervals)
  }

  var kept = List<Interval>(), bits = mask
  for at, interval in intervals {
    invariant kept + selected(intervals[at..], bits) == selected(intervals, mask)
    invariant every one: Interval { kept.count_of(one) <= intervals[..at].count_of(one) }
    invariant kept.size <= at and bulk(kept) + at - kept.size <= bulk(intervals[..at])
    invariant bits >= 0
    invariant if mask < 2.pow(intervals.size) - 1 {
      kept.size < at or bits < 2.pow(intervals.size - at) - 1
    }

    if bits % 2 == 1 { kept.push(interval) }
    bits /= 2
  }

  kept
}

pub spec fn selected(intervals: [Interval], mask: Int) -> [Interval] {
  first = intervals.first() else return []
  rest = selected(intervals[1..], mask / 2)
  if mask % 2 == 1 { [first] + rest } else { rest }
}

pub spec fn mask_of(intervals: [Interval], ids: [Id]) -> Int {
  claim 0 <= result < Int(2).power(intervals.size)
  claim if any one in intervals { not ids.has(one.id) } {
    result < Int(2).power(intervals.size) - 1
  }

  first = intervals.first() else return 0
  Int(ids.has(first.id)) + 2 * mask_of(intervals[1..], ids)
}

pub proof fn masks_reach_every_subset(intervals: [Interval], ids: [Id]) {
  claim selected(intervals, mask_of(intervals, ids)) == intervals.filter(one => ids.has(one.id))

  if intervals.size > 0 { masks_reach_every_subset(intervals[1..], ids) }
}
