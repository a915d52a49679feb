// Generated boards, and slow, obvious answers to compare the real ones with.
import ./interval { Interval, Weight, day_end, max_intervals }

pub type Start = Int where 0 <= it < day_end
pub type Length = Int where 1 <= it <= day_end
pub data Sketch { start: Start, length: Length, weight: Weight }

pub fn board_of(sketches: [Sketch], has_weights: Bool = true) -> List<Interval> {
  List.filled_by(min(sketches.size, max_intervals), id => {
    Sketch { start, length, weight } = sketches[id]
    Interval {
      id,
      start,
      end: min(start + length, day_end),
      weight: if has_weights { weight } else { 1 },
    }
  })
}

pub fn names(intervals: [Interval]) -> Text { intervals.map(each => each.name()).join("") }

pub fn subsets(intervals: [Interval]) -> List<List<Interval>> {
  first = intervals.first() else return [[]]
  rest = subsets(intervals[1..])
  rest + rest.map(subset => [first] + subset)
}

pub fn books_an_hour_twice(picks: [Interval]) -> Bool {
  picks.any(pick => picks.count(other => other.start <= pick.start < other.end) > 1)
}

pub fn best_by_brute_force(intervals: [Interval]) -> Int {
  legal = subsets(intervals).filter(subset => not books_an_hour_twice(subset))
  legal.map(subset => subset.sum(pick => pick.weight)).max() else 0
}
