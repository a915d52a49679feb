// Moves a counterexample's intervals apart, for tasks in which touching counts as an overlap.
import ./counterexample { Counterexample }
import ./interval { Hour, Interval, day_end, last_end }
import ./trim { accept_as_sure }

// Returns the case as it was if it can't be given its gaps.
pub fn leave_gaps(case: Counterexample) -> Counterexample {
  gaps = touching_hours(case.intervals)
  if gaps.is_empty() or last_end(case.intervals) + gaps.size > day_end { return case }
  accept_as_sure(case, spread(case.intervals, gaps)) else case
}

// The hours at which one interval ends and another starts.
pub fn touching_hours(intervals: [Interval]) -> List<Hour> {
  hours.filter(hour => {
    intervals.any(one => one.end == hour) and intervals.any(other => other.start == hour)
  })
}

const hours: List<Hour> = List.filled_by(day_end + 1, hour => hour)

// Each gap opens after the intervals that end at its hour, and before those that start there.
fn spread(intervals: [Interval], gaps: [Hour]) -> List<Interval> {
  require last_end(intervals) + gaps.size <= day_end

  intervals.map(interval => Interval {
    ..interval,
    start: interval.start + gaps.count(gap => gap <= interval.start),
    end: interval.end + gaps.count(gap => gap < interval.end),
  })
}
