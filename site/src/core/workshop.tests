import random
import ./interval { lettered, weighted }
import ./model { loses }
import ./samples { crowded_board, rule_of }

test "a saved rule or board that its tab doesn't allow gives the starting one" {
  var workshop = Workshop()
  workshop.rules[:count] = each<List<Preference>>([], [:heaviest], [:shortest, :longest])
  workshop.boards[:count] = weighted([(0, 2, 5)])
  expect workshop.rule(:count).rule == Rule(:longest)
  expect workshop.board(:count) == Goal.count.starter()
}

test "a forged entry isn't believed" {
  var workshop = Workshop()
  own = OwnRule { goal: :count, rule: Rule(:earliest_finish) }
  workshop.entries[own] = each(lettered([(0, 3), (2, 4)]), weighted([(0, 1, 1), (0, 2, 2)]))
  expect workshop.counterexample(own) is none
}

// The same preferences count as another rule in the other tab, or in another order.
const rules = [
  Rule(:longest),
  Rule(:latest_finish),
  rule_of([:longest, :most_overlaps]),
  rule_of([:most_overlaps, :longest]),
]

// The set shows that these changes reach every outcome.
test "the entries are those of a plain list, whatever else is changed" {
  var workshop = Workshop(), rng = random.new(1), outcomes = Set<Keeping>()
  var entries = List<(OwnRule, List<Interval>)>()
  for _ in 0..2000 {
    goal = Goal.all[rng.below(2)]
    any_rule = OwnRule { goal, rule: rules[rng.below(rules.size)] }
    match rng.below(20) {
      0 => {
        workshop.remove(any_rule)
        entries.retain(entry => entry.0 != any_rule)
      }
      1 => workshop = json.decode<Workshop>(json.encode(workshop))
      2..=6 => workshop.set_rule(any_rule)
      7..=11 => workshop.set_board(goal, Board(crowded_board(edit rng, goal.has_weights)))
      else => {
        (own, intervals) = (workshop.rule(goal), workshop.board(goal).intervals)
        outcome = workshop.keep(goal)
        outcomes.add(outcome)
        if not loses(own.rule, intervals) {
          expect outcome == :no_counterexample
        } else if entries.find_where(entry => entry.0 == own) is some(at) {
          expect outcome == :replaced
          entries[at] = (own, intervals)
        } else {
          expect outcome == if entries.size < 6 { :added } else { :no_room }
          if entries.size < 6 { entries.push((own, intervals)) }
        }
      }
    }

    expect workshop.kept_rules() == entries.map(entry => entry.0)
    expect entries.all(entry => workshop.counterexample(entry.0)?.intervals == entry.1)
  }

  expect outcomes.size == Keeping.all.size
}
