// Moves a counterexample's intervals apart, for tasks in which touching counts as an overlap.
import ./counterexample { Counterexample, accept_as_sure, is_as_sure }
import ./interval { Hour, Interval, day_end, last_end }
import ./optimum { best_score }

// Returns the case as it was if it can't be given its gaps.
pub fn leave_gaps(case: Counterexample) -> Counterexample {
  claim is_the_same_case(case.intervals, result.intervals)
  claim result == case or not any_touch(result.intervals)
  claim any_touch(case.intervals) or result == case

  // A student is never handed a test that the rule passes, or that it can now pass by luck.
  claim result.rule == case.rule and is_as_sure(case, result)
  claim case.rule.score(result.intervals) < best_score(result.intervals)

  // If an hour for each gap is enough, the case gets its gaps and nothing else.
  spec touching = touching_hours(case.intervals)
  claim if last_end(case.intervals) + touching.size <= day_end {
    if accept_as_sure(case, spread(case.intervals, touching, [])) is some(plain) { result == plain }
  }

  gaps = touching_hours(case.intervals)
  if gaps.is_empty() { return case }

  // An interval that grows across a gap may stop being the shortest, say, so that the rule gets the
  // case right. Then others have to grow too, by as few hours as will do.
  places = places_to_grow(case.intervals)
  for count in 0..=day_end - last_end(case.intervals) - gaps.size {
    invariant count == 0 or accept_as_sure(case, spread(case.intervals, gaps, [])) is none

    if add_hours(case, gaps, [], places, count) is some(apart) { return apart }
  }

  case
}

// Letters and weights stay in their order, and two intervals overlap just if they did.
spec fn is_the_same_case(from: [Interval], to: [Interval]) -> Bool {
  to.size == from.size
    and (every at in 0..to.size {
      to[at].id == from[at].id and to[at].weight == from[at].weight
    })
    and every a in 0..to.size {
      every b in 0..to.size { to[a].overlaps(to[b]) == from[a].overlaps(from[b]) }
    }
}

spec fn any_touch(intervals: [Interval]) -> Bool {
  any one in intervals {
    any other in intervals { one.end == other.start }
  }
}

// The hours at which one interval ends and another starts.
pub fn touching_hours(intervals: [Interval]) -> List<Hour> {
  claim result.is_empty() == not any_touch(intervals)
  claim every hour: Hour { result.has(hour) == touch_at(hour, intervals) }
  claim every later in 1..result.size { result[later - 1] < result[later] }

  var touching = List<Hour>()
  for hour in 0..=day_end {
    invariant every other: Hour {
      touching.has(other) == (other < hour and touch_at(other, intervals))
    }

    if intervals.any(one => one.end == hour) and intervals.any(other => other.start == hour) {
      touching.push(hour)
    }
  }

  touching
}

spec fn touch_at(hour: Int, intervals: [Interval]) -> Bool {
  (any one in intervals { one.end == hour }) and any other in intervals { other.start == hour }
}

// An added hour does the same anywhere between two neighboring ends, so only the first is tried.
// The latest places come first, since they move the fewest numbers.
fn places_to_grow(intervals: [Interval]) -> List<Hour> {
  hours: List<Hour> = List.filled_by(last_end(intervals), hour => hour)
  hours.filter(hour => intervals.any(one => one.start == hour or one.end == hour)).reversed()
}

// Tries every way of adding this many more hours at these places.
fn add_hours(
  case: Counterexample,
  gaps: [Hour],
  added: [Hour],
  places: [Hour],
  count: Size,
) -> Counterexample? {
  proved require gaps == touching_hours(case.intervals)
  claim if result is some(apart) {
    apart.rule == case.rule
      and is_as_sure(case, apart)
      and is_the_same_case(case.intervals, apart.intervals)
      and not any_touch(apart.intervals)
  }

  claim if count == 0 {
    result == accept_as_sure(case, spread(case.intervals, gaps, added))
  }

  if count == 0 {
    return accept_as_sure(case, spread(case.intervals, gaps, added))
  }

  for at, place in places {
    if add_hours(case, gaps, added + [place], places[at..], count - 1) is some(apart) {
      return apart
    }
  }

  none
}

// A gap opens after the intervals that end at its hour, and before those that start there. An added
// hour goes in after both, so it never widens a gap.
fn spread(intervals: [Interval], gaps: [Hour], added: [Hour]) -> List<Interval> {
  require last_end(intervals) + gaps.size + added.size <= day_end
  claim is_the_same_case(intervals, result)
  claim if gaps == touching_hours(intervals) { not any_touch(result) }

  prove every one in intervals {
    every other in intervals {
      if gaps.has(one.end) or one.end != other.start {
        moved_end(one.end, gaps, added) != moved_start(other.start, gaps, added)
      }
    }
  } by {
    never_meet(one.end, other.start, gaps, added)
  }

  intervals.map(one => Interval {
    ..one,
    start: moved_start(one.start, gaps, added),
    end: moved_end(one.end, gaps, added),
  })
}

fn moved_start(start: Hour, gaps: [Hour], added: [Hour]) -> Int {
  start + gaps.count(gap => gap <= start) + added.count(hour => hour < start)
}

fn moved_end(end: Hour, gaps: [Hour], added: [Hour]) -> Int {
  end + gaps.count(gap => gap < end) + added.count(hour => hour < end)
}

// An end stays on its side of a start, and a gap parts the two if they were at the same hour.
proof fn never_meet(end: Hour, start: Hour, gaps: [Hour], added: [Hour]) {
  claim if end <= start {
    moved_end(end, gaps, added) + Int(end < start or gaps.has(end))
      <= moved_start(start, gaps, added)
  } else {
    moved_end(end, gaps, added) > moved_start(start, gaps, added)
  }

  if gaps.size > 0 { never_meet(end, start, gaps[1..], added) }
}
