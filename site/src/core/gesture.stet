// What a drag or a key does to an interval.
import ./interval { Id, Interval, day_end, max_weight }

const usual_length = 3

// `blank` is an empty row, in which a drag draws a new interval.
pub type Grip = body | start | end | blank

// `from` and `to` are where the pointer went down and where it is now, in hours.
pub data Drag { pointer: Int, grip: Grip, held: Interval, from: F64, to: F64 }

pub fn Drag.has_moved(self) -> Bool { (@to - @from).abs() >= 0.5 }

// The interval that letting go now would leave.
pub fn Drag.outcome(self) -> Interval {
  if not @has_moved() { return @held }
  hours = (@to - @from).round().to_int_clamped(-day_end, day_end)
  match @grip {
    :body => shifted(@held, hours)
    :start => Interval { ..@held, start: (@held.start + hours).clamp(0, @held.end - 1) }
    :end => stretched(@held, hours)
    :blank => {
      start = min(@from, @to).round().to_int_clamped(0, day_end - 1)
      Interval { ..@held, start, end: max(@from, @to).round().to_int_clamped(start + 1, day_end) }
    }
  }
}

pub fn shifted(interval: Interval, hours: Int) -> Interval {
  // The ends of the day stop an interval, and never squash it.
  claim result.length() == interval.length()

  start = (interval.start + hours).clamp(0, day_end - interval.length())
  Interval { ..interval, start, end: start + interval.length() }
}

pub fn stretched(interval: Interval, hours: Int) -> Interval {
  Interval { ..interval, end: (interval.end + hours).clamp(interval.start + 1, day_end) }
}

pub fn reweighted(interval: Interval, change: Int) -> Interval {
  Interval { ..interval, weight: (interval.weight + change).clamp(1, max_weight) }
}

// What a click at this hour adds to an empty row.
pub fn new_interval(id: Id, hour: F64) -> Interval {
  start = (hour - 1.0).floor().to_int_clamped(0, day_end - usual_length)
  Interval { id, start, end: start + usual_length }
}
