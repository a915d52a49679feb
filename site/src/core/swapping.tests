import random
import ./interval { lettered, score, weighted }
import ./model { loses, play_slowly }
import ./samples { books_an_hour_twice, crowded_board, every_rule, names, subsets }

fn outline(rule: Rule, intervals: [Interval]) -> Text {
  swapping = try_the_swap(rule, intervals)
  swaps = swapping.swaps.map(swap => " {swap.piece.name()}>{swap.pick.name()}")
  ending = swapping.stop.map(stop => "{stop.pick.name()} meets {names(stop.in_the_way)}") else "end"
  "{names(swapping.borrowed)}{swaps.join("")}: {ending}"
}

test "the swaps stop at a pick that overlaps two pieces, whether or not the rule loses" {
  expect outline(Rule(:longest), lettered([(0, 4), (2, 10), (8, 12), (14, 16)]))
    == "ACD: B meets AC"
  expect outline(Rule(:heaviest), weighted([(0, 1, 1), (0, 2, 2), (1, 2, 1)])) == "AC: B meets AC"
}

test "a pick is swapped for one piece of the same weight, or stays if it's there already" {
  expect outline(Rule(:latest_start), lettered([(0, 2), (3, 4), (2, 5)])) == "AC C>B A>A: end"
}

test "the swaps stop at a pick that's lighter than the piece in its way" {
  expect outline(Rule(:latest_start), weighted([(0, 2, 5), (1, 3, 2), (4, 6, 1)]))
    == "AC C>C: B meets A"
}

expect outline(Rule(:longest), []) == ": end"

fn by_letter(picks: [Interval]) -> List<Interval> { picks.sorted_by(pick => pick.id) }

// The counts show that these boards reach each way of ending.
test "for every rule, the swaps go as README.md says, from a best answer that a search finds" {
  set_time_limit(120s)
  has_weights = each(false, true)
  var rng = random.new(1), reached = 0, lost = 0, held = 0
  for rule in every_rule() {
    intervals = crowded_board(edit rng, has_weights)
    picks = play_slowly(rule, intervals).map(turn => turn.pick)
    legal = subsets(intervals).filter(subset => not books_an_hour_twice(subset))
    most = legal.map(subset => score(subset)).max() else 0
    best = legal.filter(subset => score(subset) == most)

    swapping = try_the_swap(rule, intervals)
    var answer = by_letter(swapping.borrowed)
    expect best.has(answer) and (answer == by_letter(picks)) == (best == [by_letter(picks)])
    for at, pick in picks {
      rivals = answer.filter(piece => books_an_hour_twice([piece, pick]))
      if not answer.has(pick) and rivals.map(piece => piece.weight) != [pick.weight] {
        expect swapping.swaps.size == at and swapping.stop?.pick == pick
        expect swapping.stop.map(stop => by_letter(stop.in_the_way)) == rivals
        break
      }

      answer = by_letter(answer.filter(piece => piece != rivals[0]) + [pick])
      expect (swapping.swaps[at].pick, swapping.swaps[at].piece) == (pick, rivals[0])
      expect by_letter(swapping.after(at + 1)) == answer and best.has(answer)
    }

    if swapping.stop is none {
      expect answer == by_letter(picks) and not loses(rule, intervals)
      reached += 1
    } else if loses(rule, intervals) {
      lost += 1
    } else {
      held += 1
    }
  }

  expect reached >= 100 and lost >= 100 and held >= 3
}
