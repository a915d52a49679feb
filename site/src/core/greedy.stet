// The greedy rules. Each takes its favorite interval, discards those that overlap it, and repeats.
import ./interval { Interval, day_end, is_schedule, score }

pub type Rule = earliest_start | shortest | fewest_overlaps | earliest_finish | heaviest | best_rate

// What each rule's name means, among the intervals that are left. This doesn't use `rank`, which
// it's there to check.
pub spec fn Rule.likes_more(self, one: Interval, other: Interval, left: [Interval]) -> Bool {
  match self {
    :earliest_start => one.start < other.start
    :shortest => one.end - one.start < other.end - other.start
    :fewest_overlaps => count_overlaps(one, left) < count_overlaps(other, left)
    :earliest_finish => one.end < other.end
    :heaviest => one.weight > other.weight
    :best_rate => one.weight * (other.end - other.start) > other.weight * (one.end - one.start)
  }
}

spec fn count_overlaps(interval: Interval, left: [Interval]) -> Int {
  left.count(other => other != interval and other.overlaps(interval))
}

// A tie goes to the earlier finish, then to the greater weight, and then to the earlier letter.
pub spec fn wins_tie(one: Interval, other: Interval) -> Bool {
  if one.end != other.end { return one.end < other.end }
  if one.weight != other.weight { return one.weight > other.weight }
  one.id < other.id
}

pub spec fn Rule.is_favorite(self, pick: Interval, left: [Interval]) -> Bool {
  left.has(pick) and every other in left {
    not @likes_more(other, pick, left)
      and (@likes_more(pick, other, left) or not wins_tie(other, pick))
  }
}

// Every length from 1 to 24 divides this, so rates compare exactly.
const rate_scale = 5_354_228_880

// A rule prefers the interval with the lowest rank among those that are left.
pub fn Rule.rank(self, interval: Interval, left: [Interval]) -> Int {
  match self {
    :earliest_start => interval.start
    :shortest => interval.length()
    :fewest_overlaps => left.count(other => other != interval and other.overlaps(interval))
    :earliest_finish => interval.end
    :heaviest => -interval.weight
    :best_rate => -interval.weight * (rate_scale / interval.length())
  }
}

pub proof fn rank_follows_the_name(rule: Rule, one: Interval, other: Interval, left: [Interval]) {
  claim (rule.rank(one, left) < rule.rank(other, left)) == rule.likes_more(one, other, left)

  rates_compare_exactly(one.weight, one.length(), other.weight, other.length())
}

proof fn rates_compare_exactly(weight: Int, hours: Int, other_weight: Int, other_hours: Int) {
  require 1 <= hours <= day_end and 1 <= other_hours <= day_end

  spec rate = weight * (rate_scale / hours)
  spec other_rate = other_weight * (rate_scale / other_hours)
  claim (rate > other_rate) == (weight * other_hours > other_weight * hours)

  // Neither division leaves a remainder.
  divides_the_scale(hours)
  divides_the_scale(other_hours)

  // Multiplying by both lengths clears the fractions.
  prove rate * (hours * other_hours) == weight * other_hours * rate_scale
    and other_rate * (hours * other_hours) == other_weight * hours * rate_scale
}

proof fn divides_the_scale(hours: Int) {
  require 1 <= hours <= day_end
  claim rate_scale / hours * hours == rate_scale
}

fn Rule.prefers(self, one: Interval, other: Interval, left: [Interval]) -> Bool {
  (@rank(one, left), one.end, -one.weight, one.id)
    < (@rank(other, left), other.end, -other.weight, other.id)
}

fn Rule.favorite(self, left: [Interval]) -> Interval {
  require left.size > 0
  claim @is_favorite(result, left)

  var favorite = left[0]
  for other in left {
    if @prefers(other, favorite, left) { favorite = other }
  }

  prove every other in left {
    not @likes_more(other, favorite, left)
      and (@likes_more(favorite, other, left) or not wins_tie(other, favorite))
  } by {
    rank_follows_the_name(self, favorite, other, left)
  }

  favorite
}

pub fn is_free(interval: Interval, picks: [Interval]) -> Bool {
  claim result == every pick in picks { pick.end <= interval.start or interval.end <= pick.start }

  picks.all(pick => not pick.overlaps(interval))
}

pub spec fn left_after(picks: [Interval], intervals: [Interval]) -> [Interval] {
  intervals.filter(other => picks.all(pick => not pick.overlaps(other)))
}

proof fn a_pick_discards_its_overlaps(pick: Interval, picks: [Interval], intervals: [Interval]) {
  claim left_after(picks + [pick], intervals)
    == left_after(picks, intervals).filter(other => not pick.overlaps(other))

  if intervals.size > 0 {
    a_pick_discards_its_overlaps(pick, picks, intervals[..intervals.size - 1])
  }
}

// The intervals that the rule takes, in the order that it takes them.
pub fn Rule.picks(self, intervals: [Interval]) -> List<Interval> {
  claim terminates
  claim is_schedule(result, intervals)

  // A counterexample is only fair if the rule played as its name says, at every turn.
  claim every turn in 0..result.size {
    @is_favorite(result[turn], left_after(result[..turn], intervals))
  }

  // A rule never loses by stopping while something still fits.
  claim every interval in intervals { not is_free(interval, result) }
  claim if self is :earliest_finish { always_finishes_first(result, intervals) }

  var picks = List<Interval>(), left: List<Interval> = intervals
  while not left.is_empty() {
    invariant left == left_after(picks, intervals)
    invariant every interval in left { intervals.has(interval) and is_free(interval, picks) }
    invariant every interval in intervals { left.has(interval) or not is_free(interval, picks) }

    pick = @favorite(left)
    proof a_pick_discards_its_overlaps(pick, picks, intervals)
    picks.push(pick)
    left = left.filter(other => not pick.overlaps(other))
  }

  picks
}

pub fn Rule.score(self, intervals: [Interval]) -> Int { score(@picks(intervals)) }

// No interval that was still free at a pick's turn ends sooner than that pick.
pub spec fn always_finishes_first(picks: [Interval], intervals: [Interval]) -> Bool {
  every turn in 0..picks.size {
    every other in intervals {
      if is_free(other, picks[..turn]) { picks[turn].end <= other.end }
    }
  }
}

// One pick, explained. `ties` has the other intervals that the rule liked just as much.
pub data Turn { pick: Interval, discarded: List<Interval>, ties: List<Interval> }

pub fn Rule.turns(self, intervals: [Interval]) -> List<Turn> {
  spec taken = @picks(intervals)
  claim result.size == taken.size
  claim every at, turn in result {
    turn.pick == taken[at] and @is_told_truly(turn, left_after(taken[..at], intervals))
  }

  picks = @picks(intervals)
  List.filled_by(picks.size, turn => {
    pick = picks[turn]
    left = intervals.filter(other => is_free(other, picks[..turn]))
    discarded = left.filter(other => other != pick and other.overlaps(pick))
    prove every other in left {
      (@rank(other, left) == @rank(pick, left))
        == (not @likes_more(pick, other, left) and not @likes_more(other, pick, left))
    } by {
      rank_follows_the_name(self, pick, other, left)
      rank_follows_the_name(self, other, pick, left)
    }

    Turn {
      pick,
      discarded,
      ties: left.filter(other => other != pick and @rank(other, left) == @rank(pick, left)),
    }
  })
}

pub spec fn Rule.is_told_truly(self, turn: Turn, left: [Interval]) -> Bool {
  pick = turn.pick
  turn.discarded == left.filter(other => other != pick and other.overlaps(pick))
    and turn.ties == left.filter(other => {
      other != pick and not @likes_more(pick, other, left) and not @likes_more(other, pick, left)
    })
}
