// The greedy rules. Each takes its favorite interval, discards those that overlap it, and repeats.
import json { Json }
import ./interval { Interval, is_schedule, score }
import ./preference { Preference, rank_follows_the_label }

pub const max_preferences = 3

pub type Preferences = List<Preference>
  where 1 <= it.size <= max_preferences and has_distinct_measures(it)

fn has_distinct_measures(preferences: [Preference]) -> Bool {
  preferences.all(one => preferences.count(other => other.measure == one.measure) == 1)
}

pub data Rule { preferences: Preferences }
pub Rule is Json

// The rule that has just this preference.
pub fn Rule.new(only: Preference) -> Rule { Rule { preferences: [only] } }

// A later preference only settles the ties of those before it.
pub spec fn Rule.likes_more(self, one: Interval, other: Interval, left: [Interval]) -> Bool {
  any at in 0..@preferences.size {
    @preferences[at].likes_more(one, other, left)
      and every earlier in 0..at { not @preferences[earlier].likes_more(other, one, left) }
  }
}

// A tie goes to the earlier finish, then to the greater weight, and then to the earlier letter.
pub spec fn wins_tie(one: Interval, other: Interval) -> Bool {
  if one.end != other.end { return one.end < other.end }
  if one.weight != other.weight { return one.weight > other.weight }
  one.id < other.id
}

pub spec fn Rule.is_favorite(self, pick: Interval, left: [Interval]) -> Bool {
  left.has(pick) and every other in left {
    not @likes_more(other, pick, left)
      and (@likes_more(pick, other, left) or not wins_tie(other, pick))
  }
}

// A rule prefers the interval with the lowest rank among those that are left.
pub fn Rule.rank(self, interval: Interval, left: [Interval]) -> (Int, Int, Int) {
  (@rank_on(0, interval, left), @rank_on(1, interval, left), @rank_on(2, interval, left))
}

// Where a rule has no preference, it likes all intervals equally.
fn Rule.rank_on(self, at: Size, interval: Interval, left: [Interval]) -> Int {
  if at < @preferences.size { @preferences[at].rank(interval, left) } else { 0 }
}

pub proof fn rank_follows_the_name(rule: Rule, one: Interval, other: Interval, left: [Interval]) {
  claim (rule.rank(one, left) < rule.rank(other, left)) == rule.likes_more(one, other, left)

  prove every at in 0..rule.preferences.size {
    (rule.rank_on(at, one, left) < rule.rank_on(at, other, left))
        == rule.preferences[at].likes_more(one, other, left)
      and (rule.rank_on(at, other, left) < rule.rank_on(at, one, left))
        == rule.preferences[at].likes_more(other, one, left)
  } by {
    rank_follows_the_label(rule.preferences[at], one, other, left)
  }
}

fn Rule.favorite(self, left: [Interval]) -> Interval {
  require left.size > 0
  claim @is_favorite(result, left)

  favorite = left.min_by(one => (@rank(one, left), one.end, -one.weight, one.id))
    else panic("something is left")

  prove every other in left {
    not @likes_more(other, favorite, left)
      and (@likes_more(favorite, other, left) or not wins_tie(other, favorite))
  } by {
    rank_follows_the_name(self, favorite, other, left)
  }

  favorite
}

pub fn is_free(interval: Interval, picks: [Interval]) -> Bool {
  claim result == every pick in picks { pick.end <= interval.start or interval.end <= pick.start }

  picks.all(pick => not pick.overlaps(interval))
}

pub spec fn left_after(picks: [Interval], intervals: [Interval]) -> [Interval] {
  intervals.filter(other => picks.all(pick => not pick.overlaps(other)))
}

pub proof fn a_pick_discards_its_overlaps(
  pick: Interval,
  picks: [Interval],
  intervals: [Interval],
) {
  claim left_after(picks + [pick], intervals)
    == left_after(picks, intervals).filter(other => not pick.overlaps(other))

  if intervals.size > 0 {
    a_pick_discards_its_overlaps(pick, picks, intervals[..intervals.size - 1])
  }
}

// The intervals that the rule takes, in the order that it takes them.
pub fn Rule.picks(self, intervals: [Interval]) -> List<Interval> {
  claim never panics
  claim terminates
  claim is_schedule(result, intervals) and result.size <= intervals.size

  // A counterexample is only fair if the rule played as its name says, at every turn.
  claim every turn in 0..result.size {
    @is_favorite(result[turn], left_after(result[..turn], intervals))
  }

  // A rule never loses by stopping while something still fits.
  claim every interval in intervals { not is_free(interval, result) }
  claim if @preferences[0] is :earliest_finish { always_finishes_first(result, intervals) }

  var picks = List<Interval>(), left: List<Interval> = intervals
  while not left.is_empty() {
    invariant left == left_after(picks, intervals)
    invariant picks.size + left.size <= intervals.size
    invariant every interval in left { intervals.has(interval) and is_free(interval, picks) }
    invariant every interval in intervals { left.has(interval) or not is_free(interval, picks) }

    pick = @favorite(left)
    proof a_pick_discards_its_overlaps(pick, picks, intervals)
    picks.push(pick)
    left = left.filter(other => not pick.overlaps(other))
  }

  picks
}

pub fn Rule.score(self, intervals: [Interval]) -> Int { score(@picks(intervals)) }

// No interval that was still free at a pick's turn ends sooner than that pick.
pub spec fn always_finishes_first(picks: [Interval], intervals: [Interval]) -> Bool {
  every turn in 0..picks.size {
    every other in intervals {
      if is_free(other, picks[..turn]) { picks[turn].end <= other.end }
    }
  }
}

// One pick, explained. `ties` has the other intervals that the rule liked just as much.
pub data Turn { pick: Interval, discarded: List<Interval>, ties: List<Interval> }

pub fn Rule.turns(self, intervals: [Interval]) -> List<Turn> {
  spec taken = @picks(intervals)
  claim result.size == taken.size
  claim every at, turn in result {
    turn.pick == taken[at] and @is_told_truly(turn, left_after(taken[..at], intervals))
  }

  picks = @picks(intervals)
  List.filled_by(picks.size, turn => {
    pick = picks[turn]
    left = intervals.filter(other => is_free(other, picks[..turn]))
    discarded = left.filter(other => other != pick and other.overlaps(pick))

    // Both ways of saying what's left at this turn agree.
    prove left == left_after(picks[..turn], intervals)
    Turn { pick, discarded, ties: @ties_with(pick, left) }
  })
}

fn Rule.ties_with(self, pick: Interval, left: [Interval]) -> List<Interval> {
  claim result == left.filter(other => {
    other != pick and not @likes_more(pick, other, left) and not @likes_more(other, pick, left)
  })

  prove every other in left {
    (@rank(other, left) == @rank(pick, left))
      == (not @likes_more(pick, other, left) and not @likes_more(other, pick, left))
  } by {
    rank_follows_the_name(self, pick, other, left)
  }

  left.filter(other => other != pick and @rank(other, left) == @rank(pick, left))
}

pub spec fn Rule.is_told_truly(self, turn: Turn, left: [Interval]) -> Bool {
  pick = turn.pick
  turn.discarded == left.filter(other => other != pick and other.overlaps(pick))
    and turn.ties == left.filter(other => {
      other != pick and not @likes_more(pick, other, left) and not @likes_more(other, pick, left)
    })
}
