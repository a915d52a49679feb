import random
import ./interval { lettered }
import ./model { play_slowly }
import ./preference { Preference }
import ./samples {
  Sketch, best_by_brute_force, board_of, books_an_hour_twice, crowded_board, names, rule_of,
  subsets,
}

const chain = lettered([(0, 3), (2, 5), (4, 7), (7, 9)])

test "a click takes an interval in place of those that it overlaps, or drops a pick" {
  answer = Answer(chain, [0, 2, 3])
  expect answer.toggled(chain[1]) == [3, 1]
  expect answer.toggled(chain[2]) == [0, 3]
}

test "picks that have gone from the board, or have come to clash, are left out" {
  expect names(Answer(chain, [11, 1, 0, 3, 3]).picks) == "AD"
}

test "an answer that has no room for more isn't always a best one" {
  expect not Answer(chain, [1, 3]).is_best()
  expect Answer(chain, [0, 2, 3]).is_best()
}

test "the stand-in is a best answer" (sketches: List<Sketch>) {
  intervals = board_of(sketches, has_weights: false)
  expect Answer(intervals, []).stand_in().picks.size == best_by_brute_force(intervals)
}

fn letters(picks: [Interval]) -> Text { names(picks.sorted_by(pick => pick.id)) }

fn borrowed(intervals: [Interval]) -> Text { letters(Answer(intervals, []).stand_in().picks) }

test "the stand-in avoids the rule's own letters if it can" {
  expect borrowed(lettered([(5, 7), (3, 4), (2, 5)])) == "AC"
  expect borrowed(lettered([(0, 2), (1, 4), (3, 5)])) == "AC"
  expect borrowed(lettered([(0, 2), (0, 2)])) == "B"
  expect borrowed([]) == ""
}

fn taken_by(preferences: List<Preference>, intervals: [Interval]) -> Text {
  letters(play_slowly(rule_of(preferences), intervals).map(turn => turn.pick))
}

// The counts show that these boards reach each way of choosing.
test "the stand-in is the rule's own only if a search of every subset finds no other" {
  set_time_limit(120s)
  var rng = random.new(1), kept = 0, replaced = 0, only = 0
  for _ in 0..300 {
    intervals = crowded_board(edit rng, false)
    rules_own = taken_by([:earliest_finish], intervals)
    best = subsets(intervals)
      .filter(subset => subset.size == rules_own.size and not books_an_hour_twice(subset))
      .map(subset => letters(subset))
    lent = borrowed(intervals)
    expect best.has(lent) and (lent == rules_own) == (best.size == 1)

    usual = taken_by([:latest_start, :latest_finish], intervals)
    if usual != rules_own {
      expect lent == usual
      kept += 1
    } else if lent != rules_own {
      replaced += 1
    } else {
      only += 1
    }
  }

  expect kept >= 20 and replaced >= 20 and only >= 20
}
