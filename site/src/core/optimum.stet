// The exact optimum, by dynamic programming over the hours of the day. It uses no greedy rule, so
// it can judge them all.
import ./interval { Interval, day_end, in_time_order, is_in_order, is_schedule, score }

pub fn best_schedule(intervals: [Interval]) -> List<Interval> {
  claim is_schedule(result, intervals) and is_in_order(result) and result.size <= day_end

  best_by_hour(intervals)[day_end]
}

pub fn best_score(intervals: [Interval]) -> Int { score(best_schedule(intervals)) }

pub spec fn is_best_schedule(picks: [Interval], intervals: [Interval]) -> Bool {
  is_schedule(picks, intervals) and score(picks) == best_score(intervals)
}

// For each hour, a best schedule of those that are over by then.
pub fn best_by_hour(intervals: [Interval]) -> List<List<Interval>> {
  claim result.size == day_end + 1 and is_legal(result, intervals) and is_settled(result, intervals)
  claim never panics
  claim terminates

  var best: List<List<Interval>> = [[]]
  for hour in 1..=day_end {
    invariant best.size == hour and is_legal(best, intervals) and is_settled(best, intervals)

    best.push(best_for_next_hour(best, intervals))
  }

  best
}

// Either nothing ends at the next hour, or some interval does, after the best that fits before it.
fn best_for_next_hour(best: [List<Interval>], intervals: [Interval]) -> List<Interval> {
  proved require best.size > 0 and is_legal(best, intervals)
  proved require best.size <= day_end
  claim never panics
  claim terminates
  claim fits_by(best.size, result, intervals) and result.size <= best.size
  claim score(result) >= score(best[best.size - 1])
  claim every last in intervals {
    if last.end == best.size { score(result) >= score(best[last.start]) + last.weight }
  }

  var winner = best[best.size - 1]
  for last in intervals {
    invariant winner.size <= best.size

    if last.end == best.size and score(best[last.start]) + last.weight > score(winner) {
      winner = best[last.start] + [last]
    }
  }

  winner
}

spec fn fits_by(hour: Int, picks: [Interval], intervals: [Interval]) -> Bool {
  is_in_order(picks) and every pick in picks { intervals.has(pick) and pick.end <= hour }
}

spec fn is_legal(best: [List<Interval>], intervals: [Interval]) -> Bool {
  every hour in 0..best.size {
    fits_by(hour, best[hour], intervals) and best[hour].size <= hour
  }
}

// Neither waiting nor adding an interval improves on any entry.
spec fn is_settled(best: [List<Interval>], intervals: [Interval]) -> Bool {
  (every later in 0..best.size {
    every earlier in 0..later { score(best[earlier]) <= score(best[later]) }
  })
    and every last in intervals {
      if last.end < best.size {
        score(best[last.start]) + last.weight <= score(best[last.end])
      }
    }
}

// The optimum is exact: no schedule at all scores more.
pub proof fn nothing_beats_the_best(picks: [Interval], intervals: [Interval]) {
  require is_schedule(picks, intervals)
  claim score(picks) <= best_score(intervals)

  sorted = in_time_order(picks)
  permutation_sum(sorted, picks, pick => pick.weight)
  prove is_schedule(sorted, intervals)
  bounded_by_table(sorted, intervals, best_by_hour(intervals), day_end)
}

proof fn bounded_by_table(
  picks: [Interval],
  intervals: [Interval],
  best: [List<Interval>],
  hour: Int,
) {
  require 0 <= hour < best.size and is_settled(best, intervals) and fits_by(hour, picks, intervals)
  claim score(picks) <= score(best[hour])

  if picks.last() is some(last) {
    bounded_by_table(picks[..picks.size - 1], intervals, best, last.start)
  }
}

// A best schedule that does without one of these picks, if there's any such.
pub fn best_unlike(picks: [Interval], intervals: [Interval]) -> List<Interval>? {
  claim never panics
  claim terminates
  claim if result is some(other) { other.size <= day_end }
  claim if result is some(other) {
    is_best_schedule(other, intervals) and any pick in picks { not other.has(pick) }
  } else {
    every other: List<Interval> {
      if is_best_schedule(other, intervals) {
        every pick in picks { other.has(pick) }
      }
    }
  }

  best = best_score(intervals)
  for at, banned in picks {
    // Every best schedule has all the picks that have been banned so far.
    invariant every other: List<Interval> {
      if is_best_schedule(other, intervals) {
        every pick in picks[..at] { other.has(pick) }
      }
    }

    rest = intervals.filter(other => other != banned)
    without = best_schedule(rest)
    if score(without) == best { return without }
    proof nothing_beats_the_best(without, intervals)
    prove every other: List<Interval> {
      if is_schedule(other, intervals) and not other.has(banned) { score(other) < best }
    } by {
      nothing_beats_the_best(other, rest)
    }
  }

  none
}
