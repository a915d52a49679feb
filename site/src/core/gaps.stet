// Moves a counterexample's intervals apart, for tasks in which touching counts as an overlap.
import ./counterexample { Counterexample }
import ./interval { Hour, Interval, day_end, last_end }
import ./trim { accept_as_sure }

// Returns the case as it was if it can't be given its gaps.
pub fn leave_gaps(case: Counterexample) -> Counterexample {
  gaps = touching_hours(case.intervals)
  if gaps.is_empty() { return case }

  // An interval that grows across a gap may stop being the shortest, say, so that the rule gets the
  // case right. Then others have to grow too, by as few hours as will do.
  places = places_to_grow(case.intervals)
  for count in 0..=day_end - last_end(case.intervals) - gaps.size {
    if add_hours(case, gaps, [], places, count) is some(apart) { return apart }
  }

  case
}

// The hours at which one interval ends and another starts.
pub fn touching_hours(intervals: [Interval]) -> List<Hour> {
  hours.filter(hour => {
    intervals.any(one => one.end == hour) and intervals.any(other => other.start == hour)
  })
}

const hours: List<Hour> = List.filled_by(day_end + 1, hour => hour)

// An added hour does the same anywhere between two neighboring ends, so only the first is tried.
// The latest places come first, since they move the fewest numbers.
fn places_to_grow(intervals: [Interval]) -> List<Hour> {
  hours[..last_end(intervals)]
    .filter(hour => intervals.any(one => one.start == hour or one.end == hour))
    .reversed()
}

// Tries every way of adding this many more hours at these places.
fn add_hours(
  case: Counterexample,
  gaps: [Hour],
  added: [Hour],
  places: [Hour],
  count: Size,
) -> Counterexample? {
  if count == 0 {
    return accept_as_sure(case, spread(case.intervals, gaps, added))
  }

  for at, place in places {
    if add_hours(case, gaps, added + [place], places[at..], count - 1) is some(apart) {
      return apart
    }
  }

  none
}

// A gap opens after the intervals that end at its hour, and before those that start there. An added
// hour goes in after both, so it never widens a gap.
fn spread(intervals: [Interval], gaps: [Hour], added: [Hour]) -> List<Interval> {
  require last_end(intervals) + gaps.size + added.size <= day_end

  intervals.map(one => Interval {
    ..one,
    start: one.start + gaps.count(gap => gap <= one.start) + added.count(hour => hour < one.start),
    end: one.end + gaps.count(gap => gap < one.end) + added.count(hour => hour < one.end),
  })
}
