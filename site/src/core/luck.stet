// What a rule could score if its ties were settled some other way, as in a student's own program.
import ./greedy { Rule, rank_follows_the_name }
import ./interval { Interval, score }

// The rule makes these picks, in this order, under some way of settling each tie.
pub spec fn could_play(rule: Rule, picks: [Interval], left: [Interval]) -> Bool {
  pick = picks.first() else return left.is_empty()
  could_take(rule, pick, left)
    and could_play(rule, picks[1..], left.filter(other => not pick.overlaps(other)))
}

spec fn could_take(rule: Rule, pick: Interval, left: [Interval]) -> Bool {
  left.has(pick) and every other in left { not rule.likes_more(other, pick, left) }
}

pub spec fn is_luckiest(rule: Rule, picks: [Interval], left: [Interval]) -> Bool {
  could_play(rule, picks, left) and every other: List<Interval> {
    if could_play(rule, other, left) { score(other) <= score(picks) }
  }
}

// The picks that score the most, over every way of settling ties.
pub fn luckiest_picks(rule: Rule, intervals: [Interval]) -> List<Interval> {
  claim terminates
  claim is_luckiest(rule, result, intervals)

  var known = Map<List<Interval>, List<Interval>>()
  search(rule, intervals, edit known)
}

// Nine tied intervals can be taken in 362,880 orders, but those leave only 512 different boards. So
// `known` has the answer for each board that has been searched.
fn search(
  rule: Rule,
  left: List<Interval>,
  edit known: Map<List<Interval>, List<Interval>>,
) -> List<Interval> {
  proved require every board, picks in known { is_luckiest(rule, picks, board) }
  claim every board, picks in known { is_luckiest(rule, picks, board) }
  claim is_luckiest(rule, result, left)
  claim terminates
  decreases left.size

  if known.get(left) is some(picks) { return picks }
  var luckiest = List<Interval>()
  tied = tied_for_first(rule, left)
  for at, pick in tied {
    invariant every board, picks in known { is_luckiest(rule, picks, board) }
    invariant if at == 0 { luckiest.is_empty() } else { could_play(rule, luckiest, left) }
    invariant every other: List<Interval> {
      if other.size > 0 and tied[..at].has(other[0]) and could_play(rule, other, left) {
        score(other) <= score(luckiest)
      }
    }

    rest = search(rule, left.filter(other => not pick.overlaps(other)), edit known)
    if pick.weight + score(rest) > score(luckiest) { luckiest = [pick] + rest }
  }

  known[left] = luckiest
  luckiest
}

fn tied_for_first(rule: Rule, left: [Interval]) -> List<Interval> {
  claim every pick: Interval { result.has(pick) == could_take(rule, pick, left) }
  claim result.is_empty() == left.is_empty()

  favorite = left.min_by(one => rule.rank(one, left)) else return []
  lowest = rule.rank(favorite, left)
  prove every one in left {
    every other in left {
      (rule.rank(one, left) < rule.rank(other, left)) == rule.likes_more(one, other, left)
    }
  } by {
    rank_follows_the_name(rule, one, other, left)
  }

  left.filter(one => rule.rank(one, left) == lowest)
}

// However a rule's later preferences settle the ties of its first, the first could have done alone.
pub proof fn later_preferences_only_narrow_the_play(
  rule: Rule,
  first: Rule,
  picks: [Interval],
  left: [Interval],
) {
  require first.preferences == [rule.preferences[0]] and could_play(rule, picks, left)
  claim could_play(first, picks, left)

  if picks.first() is some(pick) {
    later_preferences_only_narrow_the_play(
      rule,
      first,
      picks[1..],
      left.filter(other => not pick.overlaps(other)),
    )
  }
}
