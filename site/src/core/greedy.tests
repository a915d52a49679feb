import random
import ./interval { lettered, relettered, weighted }
import ./model { play_slowly }
import ./samples { crowded_board, every_rule, names, rule_of }

test "no rule takes anything from an empty board" (rule: Rule) { expect rule.picks([]).is_empty() }

test "each rule begins with its own favorite" {
  intervals = weighted([(0, 6, 1), (1, 4, 1), (8, 9, 1), (8, 14, 9), (12, 14, 5), (18, 22, 1)])
  expect Preference.all.map(only => Rule(only).picks(intervals)[0].name())
    == ["A", "F", "B", "F", "C", "A", "F", "D", "D", "B", "E"]
}

test "a rule has one to three preferences, each on a different measure" {
  expect Preferences.of([]) is none
  expect Preferences.of([:shortest, :latest_start, :longest]) is none
  expect Preferences.of([:shortest, :shortest]) is none
  expect Preferences.of([:shortest, :latest_start, :heaviest, :best_rate]) is none
  expect Preferences.of([:shortest, :heaviest, :best_rate]) is not none
}

test "a later preference only settles the ties of those before it" {
  intervals = weighted([(0, 3, 9), (2, 4, 1), (3, 5, 1), (2, 4, 2)])
  expect names(rule_of([:shortest, :latest_start]).picks(intervals)) == "CA"
  expect names(rule_of([:shortest, :earliest_start, :lightest]).picks(intervals)) == "B"

  // B and D still tie, so the usual order takes the heavier.
  turn = rule_of([:shortest, :earliest_start]).turns(intervals)[0]
  expect turn.pick.name() == "D" and names(turn.ties) == "B"
}

test "a tie goes to the earlier finish, then the greater weight, then the earlier letter" {
  expect names(Rule(:shortest).picks(weighted([(1, 4, 9), (0, 3, 1)]))) == "B"
  expect names(Rule(:earliest_finish).picks(weighted([(0, 4, 1), (1, 4, 2)]))) == "B"
  expect names(Rule(:earliest_finish).picks(lettered([(1, 4), (0, 4)]))) == "A"
}

test "rates that are nearly equal are told apart" {
  expect names(Rule(:best_rate).picks(weighted([(0, 20, 3), (1, 14, 2)]))) == "B"
  expect names(Rule(:best_rate).picks(weighted([(0, 20, 3), (11, 24, 2)]))) == "B"
}

test "overlaps are counted again after each pick" {
  // C starts with two overlaps, but only has one when B has gone, and it finishes before E.
  intervals = lettered([(0, 2), (1, 4), (3, 6), (5, 8), (7, 9)])
  expect names(Rule(:fewest_overlaps).picks(intervals)) == "ACE"
}

test "a turn lists only what it discards itself, and its ties" {
  turns = Rule(:shortest).turns(lettered([(0, 2), (1, 3), (1, 9), (5, 8), (4, 9)]))
  told = turns.map(turn => "{turn.pick.name()}/{names(turn.discarded)}/{names(turn.ties)}")
  expect told == ["A/BC/B", "D/E/"]
  expect names(Rule(:shortest).turns(lettered([(0, 2), (5, 7)]))[0].ties) == "B"
}

test "every turn and every tie is the slow model's" (rule: Rule, has_weights: Bool, seed: Int) {
  var rng = random.new(seed)
  var intervals = crowded_board(edit rng, has_weights)
  rng.shuffle(edit intervals)
  turns = play_slowly(rule, intervals)
  expect rule.turns(intervals) == turns
  expect rule.picks(intervals) == turns.map(turn => turn.pick)
  expect rule.score(intervals) == turns.sum(turn => turn.pick.weight)
}

test "closing the gaps in a board's letters changes no pick" (rule: Rule, seed: Int) {
  var rng = random.new(seed)
  gapped = crowded_board(edit rng, true).filter(_ => rng.below(3) > 0)
  closed = relettered(gapped)
  expect names(closed) == "ABCDEFGHIJKL".first_bytes(gapped.size)
  expect rule.picks(closed).map(pick => gapped[pick.id]) == rule.picks(gapped)
  expect rule.score(closed) == rule.score(gapped)
}

// The counts show that these boards really do reach each way of settling a tie.
test "each rule meets every kind of tie that it can, and settles it as the model does" {
  only = Preference.all[each(0..Preference.all.size)]
  rule = Rule(only)
  var rng = random.new(1), by_finish = 0, by_weight = 0, by_letter = 0
  for _ in 0..2000 {
    intervals = crowded_board(edit rng, true)
    turns = play_slowly(rule, intervals)
    expect rule.turns(intervals) == turns
    for Turn { pick, ties, .. } in turns {
      by_finish += ties.count(other => other.end != pick.end)
      by_weight += ties.count(other => other.end == pick.end and other.weight != pick.weight)
      by_letter += ties.count(other => other.end == pick.end and other.weight == pick.weight)
    }
  }

  expect by_finish >= 10 or only.measure == :finish
  expect by_weight >= 10 or only.measure == :weight
  expect by_letter >= 10
}

test "every rule that can be built plays as the slow model does" {
  expect every_rule().size == 831
  var rng = random.new(1)
  for rule in every_rule() {
    for has_weights in [false, true, true] {
      intervals = crowded_board(edit rng, has_weights)
      expect rule.turns(intervals) == play_slowly(rule, intervals)
    }
  }
}
