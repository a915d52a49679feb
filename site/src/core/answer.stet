import ./greedy { Rule, is_free }
import ./interval {
  Id, Interval, day_end, has_distinct_letters, is_in_order, is_schedule, is_unweighted, score,
}
import ./optimum { best_schedule, best_score, nothing_beats_the_best }

// The reader's own choice of intervals, which is always a legal schedule.
pub type Answer { pub readonly intervals: List<Interval>, pub readonly picks: List<Interval> }
  claim is_schedule(@picks, @intervals) and has_distinct_letters(@intervals)
  // The picker judges an answer by its score, and the proof by its size, so those must be the same.
  claim is_unweighted(@intervals)

// The board may have changed since the ids were chosen, so this leaves out any that now clash.
pub fn Answer.new(intervals: [Interval], ids: [Id]) -> Answer {
  proved require is_unweighted(intervals) and has_distinct_letters(intervals)
  claim result.intervals == intervals and every pick in result.picks { ids.has(pick.id) }
  claim every interval in intervals {
    not (ids.has(interval.id) and is_free(interval, result.picks))
  }

  var picks = List<Interval>()
  for interval in intervals {
    if ids.has(interval.id) and is_free(interval, picks) { picks.push(interval) }
  }

  Answer { intervals, picks }
}

// Only the ids are saved, as after "Pick for me", and they bring back the very same picks.
pub proof fn ids_bring_back_the_picks(answer: Answer, ids: [Id]) {
  require ids == answer.picks.map(pick => pick.id)

  spec again = Answer(answer.intervals, ids)
  claim every pick: Interval { again.picks.has(pick) == answer.picks.has(pick) }
}

// The ids after a click, which drops a pick, or else takes it in place of any that it overlaps.
pub fn Answer.toggled(self, clicked: Interval) -> List<Id> {
  others = @picks.filter(pick => not pick.overlaps(clicked)).map(pick => pick.id)
  if @picks.has(clicked) { others } else { others + [clicked.id] }
}

pub fn Answer.is_best(self) -> Bool { score(@picks) == best_score(@intervals) }

// A best answer for a reader who hasn't got one. It differs from that of earliest finish first
// whenever one can, so that the proof has something to swap.
pub fn Answer.stand_in(self) -> Answer {
  spec rules_own = Rule(:earliest_finish).picks(@intervals)
  claim result.intervals == @intervals and result.is_best()
  claim if has_same_letters(result.picks, rules_own) {
    every other: List<Interval> {
      if is_schedule(other, @intervals) and score(other) == best_score(@intervals) {
        has_same_letters(other, rules_own)
      }
    }
  }

  usual = @latest_start_first()
  greedy = Rule(:earliest_finish).picks(@intervals)
  if greedy.any(pick => not usual.picks.has(pick)) { return usual }
  picks = best_unlike(greedy, @intervals) else return usual
  Answer { intervals: @intervals, picks }
}

// A best schedule that does without one of these picks, if there's any such.
pub fn best_unlike(picks: [Interval], intervals: [Interval]) -> List<Interval>? {
  claim never panics
  claim terminates
  claim if result is some(other) { other.size <= day_end }
  claim if result is some(other) {
    is_best_schedule(other, intervals) and any pick in picks { not other.has(pick) }
  } else {
    every other: List<Interval> {
      if is_best_schedule(other, intervals) {
        every pick in picks { other.has(pick) }
      }
    }
  }

  best = best_score(intervals)
  for at, banned in picks {
    // Every best schedule has all the picks that have been banned so far.
    invariant every other: List<Interval> {
      if is_best_schedule(other, intervals) {
        every pick in picks[..at] { other.has(pick) }
      }
    }

    rest = intervals.filter(other => other != banned)
    without = best_schedule(rest)
    if score(without) == best { return without }
    proof nothing_beats_the_best(without, intervals)
    prove every other: List<Interval> {
      if is_schedule(other, intervals) and not other.has(banned) { score(other) < best }
    } by {
      nothing_beats_the_best(other, rest)
    }
  }

  none
}

pub spec fn is_best_schedule(picks: [Interval], intervals: [Interval]) -> Bool {
  is_schedule(picks, intervals) and score(picks) == best_score(intervals)
}

pub spec fn has_same_letters(picks: [Interval], others: [Interval]) -> Bool {
  (every pick in picks {
    any other in others { other.id == pick.id }
  })
    and every other in others {
      any pick in picks { pick.id == other.id }
    }
}

// This works back from the end of the day, so it tends to differ from the rule at many pieces.
fn Answer.latest_start_first(self) -> Answer {
  claim result.intervals == @intervals and result.is_best()

  var picks = List<Interval>()
  latest_first = @intervals.sorted_by(interval => (-interval.start, -interval.end))
  for at, interval in latest_first {
    invariant is_schedule(picks, @intervals) and pins_down(picks, latest_first[..at])
    invariant every pick in picks {
      every later in at..latest_first.size { latest_first[later].start <= pick.start }
    }

    if is_free(interval, picks) { picks.push(interval) }
  }

  lent = Answer(@intervals, picks.map(pick => pick.id))
  prove every pick in lent.picks { picks.has(pick) }
  prove every pick in picks { lent.picks.has(pick) }
  proof pinning_is_best(lent)
  lent
}

// Every interval holds the first hour of some pick.
spec fn pins_down(picks: [Interval], intervals: [Interval]) -> Bool {
  every interval in intervals {
    any pick in picks { interval.start <= pick.start < interval.end }
  }
}

proof fn pinning_is_best(answer: Answer) {
  require pins_down(answer.picks, answer.intervals)
  claim score(answer.picks) == best_score(answer.intervals)

  best = best_schedule(answer.intervals)
  one_interval_for_each_pin(best, answer.picks, day_end)
  nothing_beats_the_best(answer.picks, answer.intervals)
}

// No two intervals of a schedule hold the same hour, so it can't have more intervals than pins.
proof fn one_interval_for_each_pin(schedule: [Interval], picks: [Interval], hour: Int) {
  require is_in_order(schedule) and pins_down(picks, schedule)
  require every interval in schedule { interval.end <= hour }
  claim schedule.size <= picks.count(pick => pick.start < hour)

  if schedule.last() is some(last) {
    one_interval_for_each_pin(schedule[..schedule.size - 1], picks, last.start)
  }
}
