// The rules as README.md words them, played slowly. This calls none of the page's own functions.
import ./greedy { Rule, Turn }
import ./interval { Interval }
import ./preference { Preference }

fn rivals(one: Interval, left: [Interval]) -> List<Interval> {
  left.filter(other => other.id != one.id and max(one.start, other.start) < min(one.end, other.end))
}

fn beats(preference: Preference, one: Interval, other: Interval, left: [Interval]) -> Bool {
  match preference {
    :earliest_start => one.start < other.start
    :latest_start => other.start < one.start
    :earliest_finish => one.end < other.end
    :latest_finish => other.end < one.end
    :shortest => one.end - one.start < other.end - other.start
    :longest => other.end - other.start < one.end - one.start
    :fewest_overlaps => rivals(one, left).size < rivals(other, left).size
    :most_overlaps => rivals(other, left).size < rivals(one, left).size
    :heaviest => one.weight > other.weight
    :lightest => other.weight > one.weight
    :best_rate => one.weight * (other.end - other.start) > other.weight * (one.end - one.start)
  }
}

// Each preference chooses among those that the one before it left tied.
fn best_liked(rule: Rule, left: [Interval]) -> List<Interval> {
  var tied: List<Interval> = left
  for preference in rule.preferences {
    tied = tied.filter(one => not tied.any(other => beats(preference, other, one, left)))
  }

  tied
}

pub fn play_slowly(rule: Rule, left: [Interval]) -> List<Turn> {
  tied = best_liked(rule, left)
  soonest = tied.filter(one => tied.all(other => one.end <= other.end))
  heaviest = soonest.filter(one => soonest.all(other => one.weight >= other.weight))
  pick = heaviest.min_by(one => one.id) else return []
  turn = Turn { pick, discarded: rivals(pick, left), ties: tied.filter(other => other != pick) }
  [turn] + play_slowly(rule, left.filter(other => other != pick and not turn.discarded.has(other)))
}

// Tries each interval both in the schedule and out of it.
fn best_slowly(intervals: [Interval]) -> Int {
  first = intervals.first() else return 0
  apart = intervals.filter(other => other.end <= first.start or first.end <= other.start)
  max(first.weight + best_slowly(apart), best_slowly(intervals[1..]))
}

pub fn loses(rule: Rule, intervals: [Interval]) -> Bool {
  play_slowly(rule, intervals).sum(turn => turn.pick.weight) < best_slowly(intervals)
}

pub fn ties_met(rule: Rule, intervals: [Interval]) -> Int {
  play_slowly(rule, intervals).sum(turn => turn.ties.size)
}

// Whether some way of settling ties scores this much. Each pick has to leave that within reach.
fn can_score(rule: Rule, left: [Interval], target: Int) -> Bool {
  if target <= 0 { return true }
  if best_slowly(left) < target { return false }
  best_liked(rule, left).any(pick => {
    rest = left.filter(other => other != pick and not rivals(pick, left).has(other))
    can_score(rule, rest, target - pick.weight)
  })
}

pub fn loses_surely(rule: Rule, intervals: [Interval]) -> Bool {
  not can_score(rule, intervals, best_slowly(intervals))
}

// Moves along every time from this hour on, except the ends of intervals that finish just then.
fn with_a_gap(intervals: [Interval], hour: Int) -> List<Interval> {
  intervals.map(one => Interval {
    ..one,
    start: one.start + Int(one.start >= hour),
    end: one.end + Int(one.end > hour),
  })
}

fn finish(intervals: [Interval]) -> Int { intervals.map(one => one.end).max() else 0 }

// Opens the gaps one by one. Then tries every board that's an hour longer, then two, and so on.
pub fn leave_gaps_slowly(rule: Rule, intervals: [Interval]) -> List<Interval> {
  var apart: List<Interval> = intervals, gaps = List<(Int, Int)>()
  for hour in 0..=24 {
    before = apart.find_where(one => one.end == hour) else continue
    after = apart.find_where(one => one.start == hour) else continue
    if finish(apart) == 24 { return intervals }
    apart = with_a_gap(apart, hour)
    gaps.push((before, after))
  }

  was_sure = loses_surely(rule, intervals)
  var boards = Set.of([apart])
  for day in finish(apart)..=24 {
    var longer = Set<List<Interval>>()
    for board in boards {
      if gaps.any(((before, after)) => board[after].start - board[before].end > 1) { continue }
      if loses(rule, board) and (loses_surely(rule, board) or not was_sure) { return board }
      if day == 24 { continue }
      for hour in reverse 0..day {
        longer.add(board.map(one => Interval {
          ..one,
          start: one.start + Int(one.start > hour),
          end: one.end + Int(one.end > hour),
        }))
      }
    }

    boards = longer
  }

  intervals
}
