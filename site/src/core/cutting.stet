// The arithmetic of each cut. Whether the rule still loses afterward is for trim.stet to find out.
import ./cut { bulk, has_fewer, is_lightened, is_squeezed }
import ./interval { Hour, Interval, last_end }

pub fn all_but(intervals: [Interval], at: Int) -> List<Interval> {
  require 0 <= at < intervals.size
  claim result == intervals.without(at)
  claim has_fewer(intervals, result) and bulk(result) < bulk(intervals)

  intervals[..at] + intervals[at + 1..]
}

// Cuts the hour that starts at `hour` out of the day, unless some interval is just that hour.
pub fn without_hour(intervals: [Interval], hour: Hour) -> List<Interval>? {
  claim (result is none) == any one in intervals { one.start == hour and one.end == hour + 1 }

  // Later intervals move up by an hour, and those that held that hour lose it.
  claim if result is some(squeezed) {
    squeezed.size == intervals.size and every at, was in intervals {
      squeezed[at].start == was.start - Int(hour < was.start)
        and squeezed[at].length() == was.length() - Int(was.start <= hour < was.end)
    }
  }

  claim if result is some(squeezed) {
    is_squeezed(intervals, squeezed)
      and (hour >= last_end(intervals) or bulk(squeezed) < bulk(intervals))
  }

  if intervals.any(interval => interval.start == hour and interval.length() == 1) { return none }
  intervals.map(interval => Interval {
    ..interval,
    start: skipping(hour, interval.start),
    end: skipping(hour, interval.end),
  })
}

// Where a time falls once the hour that starts at `hour` is cut out of the day.
fn skipping(hour: Hour, time: Hour) -> Hour {
  if time > hour { time - 1 } else { time }
}

// Takes one unit off each weight in the group, unless it's empty or that's all that one of them
// has.
pub fn without_units(intervals: [Interval], group: [Interval]) -> List<Interval>? {
  claim (result is none) == (group.is_empty() or any one in group { one.weight == 1 })
  claim if result is some(lighter) {
    lighter.size == intervals.size
      and every row, was in intervals { lighter[row].weight == was.weight - Int(group.has(was)) }
  }

  claim if result is some(lighter) {
    is_lightened(intervals, lighter)
      and if any one in group { intervals.has(one) } { bulk(lighter) < bulk(intervals) }
  }

  if group.is_empty() or group.any(one => one.weight == 1) { return none }
  intervals.map(one => Interval { ..one, weight: one.weight - Int(group.has(one)) })
}
