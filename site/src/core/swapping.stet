// "Try the swap": the exchange argument on any rule and any board, where it may well get stuck.
import ./counterexample { accept }
import ./greedy { Rule, a_pick_discards_its_overlaps, is_free, left_after }
import ./interval { Interval, day_end, has_same_letters, is_schedule, is_unweighted, score }
import ./optimum {
  best_schedule, best_score, best_unlike, is_best_schedule, nothing_beats_the_best,
}

// `answer` has `pick` in place of `piece`. They're the same if the pick was there already.
pub data Swap { pick: Interval, piece: Interval, answer: List<Interval> }
pub data Stop { pick: Interval, in_the_way: List<Interval> }

// `stop` is none if the swaps reach the end.
pub data Swapping {
  rule: Rule,
  intervals: List<Interval>,
  borrowed: List<Interval>,
  swaps: List<Swap>,
  stop: Stop?,
}

// The answer after this many swaps.
pub fn Swapping.after(self, count: Int) -> List<Interval> {
  require 0 <= count <= @swaps.size

  if count == 0 { @borrowed } else { @swaps[count - 1].answer }
}

pub fn try_the_swap(rule: Rule, intervals: [Interval]) -> Swapping {
  spec taken = rule.picks(intervals)
  spec done = result.swaps.size
  claim never panics
  claim terminates
  claim result.rule == rule and result.intervals == intervals

  // The borrowed answer is a best one, and is the rule's own only if there's no other.
  claim is_best_schedule(result.borrowed, intervals)
  claim if every pick in taken { result.borrowed.has(pick) } {
    every other: List<Interval> {
      if is_best_schedule(other, intervals) { has_same_letters(other, taken) }
    }
  }

  // The swaps take the rule's picks in order, and only stop at one that can't be swapped in.
  claim done <= taken.size
  claim every at, swap in result.swaps { swap.pick == taken[at] and swap.follows(result.after(at)) }
  claim (result.stop is none) == (done == taken.size)
  claim if result.stop is some(stop) {
    stop.pick == taken[done] and stop.blocks(result.after(done))
  }

  // Every swap keeps the number of intervals and the total, and creates no overlap.
  claim every swap in result.swaps {
    swap.answer.size == result.borrowed.size
      and score(swap.answer) == score(result.borrowed)
      and is_schedule(swap.answer, intervals)
  }

  // The swaps reach the end only if the rule scores the optimum.
  claim if result.stop is none {
    result.after(done) == taken and rule.score(intervals) == best_score(intervals)
  }

  claim if works_from_one_end(rule) and is_unweighted(intervals) { result.stop is none }

  picks = rule.picks(intervals)
  borrowed = best_unlike(picks, intervals) else best_schedule(intervals)
  var swaps = List<Swap>(), answer = copy borrowed
  for at, pick in picks {
    invariant swaps.size == at and answer == if at == 0 { borrowed } else { swaps[at - 1].answer }
    invariant answer == left_after(picks[..at], borrowed) + picks[..at]
    invariant answer.size <= day_end and swaps.size <= picks.size
    invariant answer.size == borrowed.size and is_best_schedule(answer, intervals)
    invariant every turn, swap in swaps {
      swap.pick == picks[turn]
        and swap.follows(if turn == 0 { borrowed } else { swaps[turn - 1].answer })
    }

    in_the_way = answer.filter(piece => pick.overlaps(piece))
    swapped = answer.filter(piece => not pick.overlaps(piece)) + [pick]
    proof a_pick_fits_in_place_of_its_overlaps(pick, answer, swapped, intervals)

    // The pick can't outweigh what's in its way, or the answer wouldn't be a best one.
    proof nothing_beats_the_best(swapped, intervals)
    prove pick.weight <= score(in_the_way)
    prove if works_from_one_end(rule) { in_the_way.size <= 1 } by {
      prove every piece in in_the_way { left_after(picks[..at], intervals).has(piece) }
      one_piece_is_in_the_way(rule, pick, in_the_way, left_after(picks[..at], intervals))
    }

    prove in_the_way.size > 0
    prove if in_the_way.size == 1 { score(in_the_way) == in_the_way[0].weight }
    prove intervals.has(in_the_way[0]) and intervals.has(pick)
    if in_the_way.size != 1 or in_the_way[0].weight != pick.weight {
      prove not answer.has(pick)
      return Swapping { rule, intervals, borrowed, swaps, stop: Stop { pick, in_the_way } }
    }

    proof a_pick_discards_its_overlaps(pick, picks[..at], borrowed)
    prove picks[..at].filter(piece => not pick.overlaps(piece)) == picks[..at]
    prove picks[..at] + [pick] == picks[..at + 1]
    answer = swapped
    swaps.push(Swap { pick, piece: in_the_way[0], answer })
  }

  // No piece is left over, since the rule only stops when nothing fits.
  prove every piece in borrowed { not is_free(piece, picks) }
  prove every piece in borrowed { not picks.all(pick => not pick.overlaps(piece)) }
  prove left_after(picks, borrowed).is_empty()
  Swapping { rule, intervals, borrowed, swaps, stop: none }
}

pub spec fn works_from_one_end(rule: Rule) -> Bool {
  rule.preferences[0] is (:earliest_finish | :latest_start)
}

// Without weights, such a rule is right on every board.
pub proof fn nothing_defeats(rule: Rule, intervals: List<Interval>) {
  require works_from_one_end(rule) and is_unweighted(intervals)
  claim accept(rule, intervals) is none

  // The swaps can always be tried, never stop, and only reach the end if the rule holds.
  prove rule.picks(intervals) returns _
  prove best_unlike(rule.picks(intervals), intervals) returns _
  prove try_the_swap(rule, intervals) returns _
  prove try_the_swap(rule, intervals).stop is none
}

// The pick overlaps just one piece, of the same weight, and nothing else in the answer changes.
spec fn Swap.follows(self, before: [Interval]) -> Bool {
  before.filter(piece => @pick.overlaps(piece)) == [@piece]
    and @piece.weight == @pick.weight
    and (@piece == @pick) == before.has(@pick)
    and every one: Interval {
      @answer.has(one) == (one == @pick or one != @piece and before.has(one))
    }
}

// The pick isn't in the answer, and overlaps either several pieces or a heavier one.
spec fn Stop.blocks(self, answer: [Interval]) -> Bool {
  not answer.has(@pick)
    and @in_the_way == answer.filter(piece => @pick.overlaps(piece))
    and (@in_the_way.size > 1 or @in_the_way.size == 1 and @in_the_way[0].weight > @pick.weight)
}

proof fn a_pick_fits_in_place_of_its_overlaps(
  pick: Interval,
  answer: [Interval],
  swapped: [Interval],
  intervals: [Interval],
) {
  require intervals.has(pick) and is_schedule(answer, intervals)
  require swapped == answer.filter(piece => not pick.overlaps(piece)) + [pick]

  spec in_the_way = answer.filter(piece => pick.overlaps(piece))
  claim is_schedule(swapped, intervals) and is_schedule(in_the_way, intervals)
  claim swapped.size == answer.size + 1 - in_the_way.size
  claim score(swapped) == score(answer) + pick.weight - score(in_the_way)
  claim if answer.has(pick) { in_the_way == [pick] }
}

// Two pieces in the way would both hold the pick's last hour, or both its first, and so overlap.
proof fn one_piece_is_in_the_way(
  rule: Rule,
  pick: Interval,
  in_the_way: [Interval],
  left: [Interval],
) {
  require works_from_one_end(rule)
    and rule.is_favorite(pick, left)
    and is_schedule(in_the_way, left)
  require every piece in in_the_way { pick.overlaps(piece) }
  claim in_the_way.size <= 1
}
