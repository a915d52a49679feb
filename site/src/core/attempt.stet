// The exchange argument, tried on any rule and any board, where it may well get stuck.
import ./answer { best_unlike }
import ./greedy { Rule }
import ./interval { Interval }
import ./optimum { best_schedule }

// `answer` has `pick` in place of `piece`. They're the same if the pick was there already.
pub data Swap { pick: Interval, piece: Interval, answer: List<Interval> }
pub data Stop { pick: Interval, in_the_way: List<Interval> }

// `stop` is none if the swaps reach the end.
pub data Attempt {
  rule: Rule,
  intervals: List<Interval>,
  borrowed: List<Interval>,
  swaps: List<Swap>,
  stop: Stop?,
}

// The answer after this many swaps.
pub fn Attempt.after(self, count: Int) -> List<Interval> {
  require 0 <= count <= @swaps.size

  if count == 0 { @borrowed } else { @swaps[count - 1].answer }
}

pub fn try_the_swap(rule: Rule, intervals: [Interval]) -> Attempt {
  picks = rule.picks(intervals)
  borrowed = best_unlike(picks, intervals) else best_schedule(intervals)
  var swaps = List<Swap>(), answer = copy borrowed
  for pick in picks {
    in_the_way = answer.filter(piece => piece.overlaps(pick))
    if in_the_way.size != 1 or in_the_way[0].weight != pick.weight {
      return Attempt { rule, intervals, borrowed, swaps, stop: Stop { pick, in_the_way } }
    }

    answer = answer.map(piece => if piece.overlaps(pick) { pick } else { piece })
    swaps.push(Swap { pick, piece: in_the_way[0], answer })
  }

  Attempt { rule, intervals, borrowed, swaps, stop: none }
}
