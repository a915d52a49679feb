// What a rule could score if its ties were settled some other way, as in a student's own program.
import ./greedy { Rule, a_pick_discards_its_overlaps, left_after, rank_follows_the_name }
import ./interval { Interval, is_schedule, is_unweighted, score }

// The rule makes these picks, in this order, under some way of settling each tie.
pub spec fn could_play(rule: Rule, picks: [Interval], left: [Interval]) -> Bool {
  pick = picks.first() else return left.is_empty()
  could_take(rule, pick, left)
    and could_play(rule, picks[1..], left.filter(other => not pick.overlaps(other)))
}

spec fn could_take(rule: Rule, pick: Interval, left: [Interval]) -> Bool {
  left.has(pick) and every other in left { not rule.likes_more(other, pick, left) }
}

pub spec fn is_luckiest(rule: Rule, picks: [Interval], left: [Interval]) -> Bool {
  could_play(rule, picks, left) and every other: List<Interval> {
    if could_play(rule, other, left) { score(other) <= score(picks) }
  }
}

// The picks that score the most, over every way of settling ties.
pub fn luckiest_picks(rule: Rule, intervals: [Interval]) -> List<Interval> {
  claim terminates
  claim is_luckiest(rule, result, intervals)

  var known = Map<List<Interval>, List<Interval>>()
  search(rule, intervals, edit known)
}

// Nine tied intervals can be taken in 362,880 orders, but those leave only 512 different boards. So
// `known` has the answer for each board that has been searched.
fn search(
  rule: Rule,
  left: List<Interval>,
  edit known: Map<List<Interval>, List<Interval>>,
) -> List<Interval> {
  proved require every board, picks in known { is_luckiest(rule, picks, board) }
  claim every board, picks in known { is_luckiest(rule, picks, board) }
  claim is_luckiest(rule, result, left)
  claim terminates
  decreases left.size

  if known.get(left) is some(picks) { return picks }
  var luckiest = List<Interval>()
  tied = tied_for_first(rule, left)
  for at, pick in tied {
    invariant every board, picks in known { is_luckiest(rule, picks, board) }
    invariant if at == 0 { luckiest.is_empty() } else { could_play(rule, luckiest, left) }
    invariant every other: List<Interval> {
      if other.size > 0 and tied[..at].has(other[0]) and could_play(rule, other, left) {
        score(other) <= score(luckiest)
      }
    }

    rest = search(rule, left.filter(other => not pick.overlaps(other)), edit known)
    if pick.weight + score(rest) > score(luckiest) { luckiest = [pick] + rest }
  }

  known[left] = luckiest
  luckiest
}

fn tied_for_first(rule: Rule, left: [Interval]) -> List<Interval> {
  claim every pick: Interval { result.has(pick) == could_take(rule, pick, left) }
  claim result.is_empty() == left.is_empty()

  favorite = left.min_by(one => rule.rank(one, left)) else return []
  lowest = rule.rank(favorite, left)
  prove every one in left {
    every other in left {
      (rule.rank(one, left) < rule.rank(other, left)) == rule.likes_more(one, other, left)
    }
  } by {
    rank_follows_the_name(rule, one, other, left)
  }

  left.filter(one => rule.rank(one, left) == lowest)
}

// However a rule's later preferences settle the ties of its first, the first could have done alone.
pub proof fn later_preferences_only_narrow_the_play(
  rule: Rule,
  first: Rule,
  picks: [Interval],
  left: [Interval],
) {
  require first.preferences == [rule.preferences[0]] and could_play(rule, picks, left)
  claim could_play(first, picks, left)

  if picks.first() is some(pick) {
    later_preferences_only_narrow_the_play(
      rule,
      first,
      picks[1..],
      left.filter(other => not pick.overlaps(other)),
    )
  }
}

// The page's own way of settling ties is one of the ways.
pub proof fn its_own_ties_are_one_way(rule: Rule, intervals: [Interval]) {
  claim could_play(rule, rule.picks(intervals), intervals)

  could_play_on(rule, intervals, 0)
}

proof fn could_play_on(rule: Rule, intervals: [Interval], turn: Int) {
  spec picks = rule.picks(intervals)

  require 0 <= turn <= picks.size

  claim could_play(rule, picks[turn..], left_after(picks[..turn], intervals))

  decreases picks.size - turn

  if turn < picks.size {
    a_pick_discards_its_overlaps(picks[turn], picks[..turn], intervals)
    could_play_on(rule, intervals, turn + 1)
  }
}

// Without weights, a rule that goes by them alone only meets ties, so luck can match any schedule.
pub proof fn ties_allow_any_schedule(rule: Rule, schedule: [Interval], left: [Interval]) {
  require rule.preferences == [:heaviest] or rule.preferences == [:lightest]
  require is_unweighted(left) and is_schedule(schedule, left) and left.size <= Size.max_items()
  claim any picks: List<Interval> {
    could_play(rule, picks, left) and picks.size <= left.size and score(picks) >= score(schedule)
  }

  decreases left.size

  if schedule.first() is some(pick) {
    rest = left.filter(other => not pick.overlaps(other))
    ties_allow_any_schedule(rule, schedule[1..], rest)
    prove every picks: List<Interval> {
      if could_play(rule, picks, rest) { could_play(rule, [pick] + picks, left) }
    }
  } else {
    its_own_ties_are_one_way(rule, left)
    prove rule.picks(left).size <= left.size and score(rule.picks(left)) >= 0
  }
}
