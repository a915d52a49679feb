// Generated boards, and slow, obvious answers to compare the real ones with.
import random { Rng }
import ./board { Board }
import ./counterexample { Counterexample, accept }
import ./gesture { new_interval, shifted, stretched }
import ./greedy { Preferences, Rule }
import ./interval { Interval, Weight, day_end, max_intervals, max_weight }
import ./model { loses }
import ./preference { Preference }
import ./puzzle { Puzzle }
import ./trim { Trimming, trim }

pub type Start = Int where 0 <= it < day_end
pub type Length = Int where 1 <= it <= day_end
pub data Sketch { start: Start, length: Length, weight: Weight }

pub fn board_of(sketches: [Sketch], has_weights: Bool = true) -> List<Interval> {
  List.filled_by(min(sketches.size, max_intervals), id => {
    Sketch { start, length, weight } = sketches[id]
    Interval {
      id,
      start,
      end: min(start + length, day_end),
      weight: if has_weights { weight } else { 1 },
    }
  })
}

// Sketches lean toward a few long intervals at dawn. These boards are spread over a day of any
// length, and often have few lengths and weights to go round, so they're full of ties.
pub fn crowded_board(edit rng: Rng, has_weights: Bool) -> List<Interval> {
  hours = rng.between(4, day_end)
  longest = rng.between(2, hours)
  heaviest = if has_weights { rng.between(2, max_weight) } else { 1 }
  List.filled_by(rng.between(2, max_intervals), id => {
    length = rng.between(1, longest)
    start = rng.between(0, hours - length)
    Interval { id, start, end: start + length, weight: rng.between(1, heaviest) }
  })
}

pub fn rule_of(preferences: List<Preference>) -> Rule {
  Rule { preferences: Preferences.of(preferences) else panic("the test's rule should be legal") }
}

// There are 11 with one preference, 100 with two and 720 with three.
pub fn every_rule() -> List<Rule> {
  var lists = List<List<Preference>>()
  for first in Preference.all {
    lists.push([first])
    for second in Preference.all {
      lists.push([first, second])
      for third in Preference.all { lists.push([first, second, third]) }
    }
  }

  lists.filter_map(list => Preferences.of(list)).map(preferences => Rule { preferences })
}

pub const wrong_rules = Puzzle.all.filter(puzzle => puzzle.can_be_broken())

// The board that "Show me one" gives.
pub fn coachs_board(puzzle: Puzzle) -> Board {
  puzzle.solution() else panic("only a wrong rule can lose")
}

pub fn case_of(rule: Rule, intervals: [Interval]) -> Counterexample {
  accept(rule, intervals) else panic("the test's board should defeat its rule")
}

pub fn trimming_of(rule: Rule, intervals: [Interval]) -> Trimming { trim(case_of(rule, intervals)) }

// Chance hardly ever defeats fewest overlaps first. So if it fails, this drags the coach's board
// about, and keeps each change after which the rule still loses.
pub fn losing_board(edit rng: Rng, puzzle: Puzzle) -> List<Interval> {
  for _ in 0..200 {
    intervals = crowded_board(edit rng, puzzle.has_weights)
    if loses(puzzle.rule, intervals) { return intervals }
  }

  var board = coachs_board(puzzle)
  for _ in 0..200 {
    id = rng.below(max_intervals)
    held = board.get(id) else new_interval(id, F64(rng.below(day_end)))
    moved = board.placing(stretched(shifted(held, rng.between(-4, 4)), rng.between(-2, 2)))
    if loses(puzzle.rule, moved.intervals) { board = moved }
  }

  board.intervals
}

pub fn names(intervals: [Interval]) -> Text { intervals.map(each => each.name()).join("") }

pub fn subsets(intervals: [Interval]) -> List<List<Interval>> {
  first = intervals.first() else return [[]]
  rest = subsets(intervals[1..])
  rest + rest.map(subset => [first] + subset)
}

pub fn books_an_hour_twice(picks: [Interval]) -> Bool {
  picks.any(pick => picks.count(other => other.start <= pick.start < other.end) > 1)
}

pub fn best_by_brute_force(intervals: [Interval]) -> Int {
  legal = subsets(intervals).filter(subset => not books_an_hour_twice(subset))
  legal.map(subset => subset.sum(pick => pick.weight)).max() else 0
}
