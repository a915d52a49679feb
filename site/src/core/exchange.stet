// The exchange argument, which turns a best answer into that of earliest finish first.
import ./answer { Answer }
import ./greedy { Rule, always_finishes_first, is_free }
import ./interval { Interval, in_time_order, is_in_order, is_schedule, is_unweighted, score }
import ./optimum { best_schedule, best_score, nothing_beats_the_best }

pub type Exchange {
  pub readonly intervals: List<Interval>,
  pub readonly yours: List<Interval>,
  pub readonly greedy: List<Interval>,
}
  claim is_schedule(@yours, @intervals) and is_in_order(@yours)
  claim is_schedule(@greedy, @intervals) and is_in_order(@greedy)
  claim @yours.size == @greedy.size and stays_ahead(@greedy, @yours)

// Returns none if the answer has fewer intervals than the greedy one.
pub fn begin(answer: Answer) -> Exchange? {
  spec picks = Rule(:earliest_finish).picks(answer.intervals)
  claim (result is none) == (answer.picks.size < picks.size)

  // The proof starts from just those answers that the picker calls best.
  claim (result is not none) == answer.is_best()
  claim if result is some(exchange) {
    exchange.intervals == answer.intervals
      and exchange.greedy == picks
      and is_permutation(exchange.yours, answer.picks)
  }

  greedy = Rule(:earliest_finish).picks(answer.intervals)
  yours = in_time_order(answer.picks)
  proof earliest_finish_is_best(answer.intervals)
  proof earliest_finish_takes_the_most(answer.picks, answer.intervals)

  // This is where it matters that every weight is 1.
  prove score(answer.picks) == answer.picks.size
  if yours.size < greedy.size { return none }
  proof greedy_stays_ahead(greedy, yours, answer.intervals)
  Exchange { intervals: answer.intervals, yours, greedy }
}

// The proof's chapter is never blank, since it can always begin from the borrowed answer.
pub proof fn the_stand_in_always_begins(answer: Answer) {
  claim if best_score(answer.intervals) returns _ { begin(answer.stand_in()) is not none }
}

// The reader's answer once its first `count` pieces have been swapped for the greedy ones.
pub fn Exchange.after(self, count: Int) -> List<Interval> {
  require 0 <= count <= @greedy.size

  // Every swap keeps the same number of intervals and creates no overlap.
  claim result.size == @yours.size
  claim is_schedule(result, @intervals) and is_in_order(result)
  claim every at in 0..result.size {
    result[at] == if at < count { @greedy[at] } else { @yours[at] }
  }

  @greedy[..count] + @yours[count..]
}

// Piece for piece, the greedy schedule is over no later than the other.
pub spec fn stays_ahead(greedy: [Interval], other: [Interval]) -> Bool {
  other.size <= greedy.size and every at in 0..other.size { greedy[at].end <= other[at].end }
}

// The theorem that the page argues for: no schedule has more intervals than the greedy one.
pub proof fn earliest_finish_takes_the_most(picks: [Interval], intervals: [Interval]) {
  require is_schedule(picks, intervals)
  claim picks.size <= Rule(:earliest_finish).picks(intervals).size

  sorted = in_time_order(picks)
  greedy_stays_ahead(Rule(:earliest_finish).picks(intervals), sorted, intervals)
}

// So without weights, no board is a counterexample to it.
pub proof fn earliest_finish_is_best(intervals: [Interval]) {
  require is_unweighted(intervals)

  spec greedy = Rule(:earliest_finish).picks(intervals)
  claim greedy.size == best_score(intervals) and score(greedy) == best_score(intervals)

  best = best_schedule(intervals)
  earliest_finish_takes_the_most(best, intervals)
  nothing_beats_the_best(greedy, intervals)
}

proof fn greedy_stays_ahead(greedy: [Interval], other: [Interval], intervals: [Interval]) {
  require always_finishes_first(greedy, intervals)
  require every interval in intervals { not is_free(interval, greedy) }
  require is_schedule(other, intervals) and is_in_order(other)
  claim stays_ahead(greedy, other)

  if other.last() is some(last) {
    turn = other.size - 1
    greedy_stays_ahead(greedy, other[..turn], intervals)

    // The rule could have taken this piece at its turn, so what it did take ends no later.
    prove is_free(last, greedy[..turn])
  }
}
