import ./greedy { Rule, is_free }
import ./interval {
  Id, Interval, has_distinct_letters, has_same_letters, is_schedule, is_unweighted, score,
}
import ./optimum { best_score, best_unlike, nothing_beats_the_best }
import ./swapping { nothing_defeats }

// The reader's own choice of intervals, which is always a legal schedule.
pub type Answer { pub readonly intervals: List<Interval>, pub readonly picks: List<Interval> }
  claim is_schedule(@picks, @intervals) and has_distinct_letters(@intervals)
  // The picker judges an answer by its score, and the proof by its size, so those must be the same.
  claim is_unweighted(@intervals)

// The board may have changed since the ids were chosen, so this leaves out any that now clash.
pub fn Answer.new(intervals: [Interval], ids: [Id]) -> Answer {
  proved require is_unweighted(intervals) and has_distinct_letters(intervals)
  claim result.intervals == intervals and every pick in result.picks { ids.has(pick.id) }
  claim every interval in intervals {
    not (ids.has(interval.id) and is_free(interval, result.picks))
  }

  var picks = List<Interval>()
  for interval in intervals {
    if ids.has(interval.id) and is_free(interval, picks) { picks.push(interval) }
  }

  Answer { intervals, picks }
}

// Only the ids are saved, as after "Pick for me", and they bring back the very same picks.
pub proof fn ids_bring_back_the_picks(answer: Answer, ids: [Id]) {
  require ids == answer.picks.map(pick => pick.id)

  spec again = Answer(answer.intervals, ids)
  claim every pick: Interval { again.picks.has(pick) == answer.picks.has(pick) }
}

// The ids after a click, which drops a pick, or else takes it in place of any that it overlaps.
pub fn Answer.toggled(self, clicked: Interval) -> List<Id> {
  others = @picks.filter(pick => not pick.overlaps(clicked)).map(pick => pick.id)
  if @picks.has(clicked) { others } else { others + [clicked.id] }
}

pub fn Answer.is_best(self) -> Bool { score(@picks) == best_score(@intervals) }

// A best answer for a reader who hasn't got one. It differs from that of earliest finish first
// whenever one can, so that the proof has something to swap.
pub fn Answer.stand_in(self) -> Answer {
  spec rules_own = Rule(:earliest_finish).picks(@intervals)
  claim result.intervals == @intervals and result.is_best()
  claim if has_same_letters(result.picks, rules_own) {
    every other: List<Interval> {
      if is_schedule(other, @intervals) and score(other) == best_score(@intervals) {
        has_same_letters(other, rules_own)
      }
    }
  }

  usual = @from_the_end()
  greedy = Rule(:earliest_finish).picks(@intervals)
  if greedy.any(pick => not usual.picks.has(pick)) { return usual }
  picks = best_unlike(greedy, @intervals) else return usual
  Answer { intervals: @intervals, picks }
}

// This works back from the end of the day, so it tends to differ from the rule at many pieces.
fn Answer.from_the_end(self) -> Answer {
  claim result.intervals == @intervals and result.is_best()

  rule = Rule { preferences: [:latest_start, :latest_finish] }
  picks = rule.picks(@intervals)
  proof nothing_defeats(rule, @intervals)
  proof nothing_beats_the_best(picks, @intervals)
  Answer { intervals: @intervals, picks }
}
