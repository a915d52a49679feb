import ./greedy { is_free }
import ./interval { Id, Interval, is_schedule, is_unweighted, score }
import ./optimum { best_score }

// The reader's own choice of intervals, which is always a legal schedule.
pub type Answer { pub readonly intervals: List<Interval>, pub readonly picks: List<Interval> }
  claim is_schedule(@picks, @intervals)
  // The picker judges an answer by its score, and the proof by its size, so those must be the same.
  claim is_unweighted(@intervals)

// The board may have changed since the ids were chosen, so this leaves out any that now clash.
pub fn Answer.new(intervals: [Interval], ids: [Id]) -> Answer {
  proved require is_unweighted(intervals)
  claim result.intervals == intervals and every pick in result.picks { ids.has(pick.id) }

  var picks = List<Interval>()
  for interval in intervals {
    if ids.has(interval.id) and is_free(interval, picks) { picks.push(interval) }
  }

  Answer { intervals, picks }
}

// The ids after a click, which drops a pick, or else takes it in place of any that it overlaps.
pub fn Answer.toggled(self, clicked: Interval) -> List<Id> {
  others = @picks.filter(pick => not pick.overlaps(clicked)).map(pick => pick.id)
  if @picks.has(clicked) { others } else { others + [clicked.id] }
}

pub fn Answer.is_best(self) -> Bool { score(@picks) == best_score(@intervals) }

// A best answer for a reader who hasn't got one. It works back from the end of the day, so that it
// has as little in common with earliest finish first as it can.
pub fn Answer.stand_in(self) -> Answer {
  var picks = List<Interval>()
  for interval in @intervals.sorted_by(interval => (-interval.start, -interval.end)) {
    if is_free(interval, picks) { picks.push(interval) }
  }

  Answer(@intervals, picks.map(pick => pick.id))
}
