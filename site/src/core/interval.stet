// Intervals, and what makes some of them a schedule.
import json { Json }

pub const day_end = 24
pub const max_weight = 9
pub const max_intervals = 12

pub type Hour = Int where 0 <= it <= day_end
pub type Weight = Int where 1 <= it <= max_weight
pub type Id = Int where 0 <= it < max_intervals

// Until weights come into the story, each weight is 1, so that a score is a count.
pub data Interval { key id: Id, start: Hour, end: Hour, weight: Weight = 1 } where start < end
pub Interval is Json

pub fn Interval.name(self) -> Text { "{Char(u8('A' + @id))}" }

pub fn Interval.length(self) -> Int { @end - @start }

// One interval may start at the very hour that another ends.
pub fn Interval.overlaps(self, other: Interval) -> Bool {
  claim result == (max(@start, other.start) < min(@end, other.end))

  @start < other.end and other.start < @end
}

pub fn score(picks: [Interval]) -> Int { picks.sum(pick => pick.weight) }

pub spec fn is_unweighted(intervals: [Interval]) -> Bool {
  every interval in intervals { interval.weight == 1 }
}

pub spec fn has_distinct_letters(intervals: [Interval]) -> Bool {
  every one in intervals {
    every other in intervals { one.id != other.id or one == other }
  }
}

pub spec fn has_same_letters(picks: [Interval], others: [Interval]) -> Bool {
  (every pick in picks {
    any other in others { other.id == pick.id }
  })
    and every other in others {
      any pick in picks { pick.id == other.id }
    }
}

// A legal answer, in any order: its picks come from the intervals, and no two of them overlap.
pub spec fn is_schedule(picks: [Interval], intervals: [Interval]) -> Bool {
  (every pick in picks { intervals.has(pick) }) and every later in 0..picks.size {
    every earlier in 0..later { not picks[earlier].overlaps(picks[later]) }
  }
}

// Each pick is over by the time that any later one starts.
pub spec fn is_in_order(picks: [Interval]) -> Bool {
  every later in 0..picks.size {
    every earlier in 0..later { picks[earlier].end <= picks[later].start }
  }
}

pub fn in_time_order(picks: [Interval]) -> List<Interval> { picks.sorted_by(pick => pick.start) }

pub fn last_end(intervals: [Interval]) -> Hour {
  claim every interval in intervals { interval.end <= result }
  claim result == 0 or any interval in intervals { interval.end == result }

  intervals.map(interval => interval.end).max() else 0
}

// Letters these (start, end) pairs from A.
pub fn lettered(spans: [(Hour, Hour)]) -> List<Interval> {
  List.filled_by(spans.size, id => Interval { id, start: spans[id].0, end: spans[id].1 })
}

// The same for (start, end, weight).
pub fn weighted(spans: [(Hour, Hour, Weight)]) -> List<Interval> {
  List.filled_by(spans.size, id => {
    (start, end, weight) = spans[id]
    Interval { id, start, end, weight }
  })
}

// Letters these from A again. They keep their order, so on a board each tie goes the same way.
pub fn relettered(intervals: [Interval]) -> List<Interval> {
  List.filled_by(intervals.size, id => Interval { ..intervals[id], id })
}
