import ./counterexample { accept }
import ./samples { every_rule, rule_of }

test "each tab begins on a board that longest first gets right" (goal: Goal) {
  expect goal.starter().intervals.size == 5
  expect accept(Rule(:longest), goal.starter().intervals) is none
}

test "only the tab with weights has rules that go by them" {
  expect build(:count, [:shortest, each(Preference.heaviest, :lightest, :best_rate)]) is none
  expect Goal.all.map(goal => every_rule().count(rule => build(goal, rule.preferences) is not none))
    == [8 + 8 * 6 + 8 * 6 * 4, 831]
}

test "a rule's name gives its tab and all its preferences" {
  expect title_of(:count, Rule(:shortest)) == "Count intervals: shortest first"
  expect title_of(:weight, rule_of([:best_rate, :latest_start, :fewest_overlaps]))
    == "Add up weights: most per hour first, then latest start, then fewest overlaps"
}

test "a position offers just the measures that no other has, and there's no fourth" {
  own = OwnRule { goal: :count, rule: rule_of([:most_overlaps, :shortest]) }
  times: List<Preference> = [:earliest_start, :latest_start, :earliest_finish, :latest_finish]
  expect own.choices(1) == times + [:shortest, :longest]
  expect own.choices(2) == times
  expect OwnRule { ..own, goal: :weight }.choices(2) == times + [:heaviest, :lightest, :best_rate]
  expect own.choosing(2, :latest_start)?.choices(3) == some([])
}
