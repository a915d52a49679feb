// The greedy rules. Each takes its favorite interval, discards those that overlap it, and repeats.
import ./interval { Interval, is_schedule, score }

pub type Rule = earliest_start | shortest | fewest_overlaps | earliest_finish | heaviest | best_rate

// Every length from 1 to 24 divides this, so rates compare exactly.
const rate_scale = 5_354_228_880

// A rule prefers the interval with the lowest rank among those that are left.
pub fn Rule.rank(self, interval: Interval, left: [Interval]) -> Int {
  match self {
    :earliest_start => interval.start
    :shortest => interval.length()
    :fewest_overlaps => left.count(other => other != interval and other.overlaps(interval))
    :earliest_finish => interval.end
    :heaviest => -interval.weight
    :best_rate => -interval.weight * (rate_scale / interval.length())
  }
}

// A tie goes to the earlier finish, then to the greater weight, and then to the first in the list.
fn Rule.prefers(self, one: Interval, other: Interval, left: [Interval]) -> Bool {
  (@rank(one, left), one.end, -one.weight) < (@rank(other, left), other.end, -other.weight)
}

fn Rule.favorite(self, left: [Interval]) -> Interval {
  require left.size > 0
  claim left.has(result) and every other in left { @rank(result, left) <= @rank(other, left) }

  var favorite = left[0]
  for other in left {
    if @prefers(other, favorite, left) { favorite = other }
  }

  favorite
}

pub fn is_free(interval: Interval, picks: [Interval]) -> Bool {
  picks.all(pick => not pick.overlaps(interval))
}

// The intervals that the rule takes, in the order that it takes them.
pub fn Rule.picks(self, intervals: [Interval]) -> List<Interval> {
  claim terminates
  claim is_schedule(result, intervals)

  // A rule never loses by stopping while something still fits.
  claim every interval in intervals { not is_free(interval, result) }
  claim if self is :earliest_finish { always_finishes_first(result, intervals) }

  var picks = List<Interval>(), left: List<Interval> = intervals
  while not left.is_empty() {
    invariant every interval in left { intervals.has(interval) and is_free(interval, picks) }
    invariant every interval in intervals { left.has(interval) or not is_free(interval, picks) }

    pick = @favorite(left)
    picks.push(pick)
    left = left.filter(other => not pick.overlaps(other))
  }

  picks
}

pub fn Rule.score(self, intervals: [Interval]) -> Int { score(@picks(intervals)) }

// No interval that was still free at a pick's turn ends sooner than that pick.
pub spec fn always_finishes_first(picks: [Interval], intervals: [Interval]) -> Bool {
  every turn in 0..picks.size {
    every other in intervals {
      if is_free(other, picks[..turn]) { picks[turn].end <= other.end }
    }
  }
}

// One pick, explained. `ties` has the other intervals that the rule liked just as much.
pub data Turn { pick: Interval, discarded: List<Interval>, ties: List<Interval> }

pub fn Rule.turns(self, intervals: [Interval]) -> List<Turn> {
  picks = @picks(intervals)
  List.filled_by(picks.size, turn => {
    pick = picks[turn]
    left = intervals.filter(other => is_free(other, picks[..turn]))
    discarded = left.filter(other => other != pick and other.overlaps(pick))
    Turn {
      pick,
      discarded,
      ties: left.filter(other => other != pick and @rank(other, left) == @rank(pick, left)),
    }
  })
}
