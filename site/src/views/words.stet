// The sentences that the page works out from its data.
import ../core/counterexample { Counterexample }
import ../core/greedy { Rule, Turn }
import ../core/interval { Interval }
import ../core/optimum { best_score }
import ../core/preference { Measure }
import ../core/subset { has_losing_subset }
import ../core/trim { Trimming }

pub fn describe(interval: Interval, has_weights: Bool) -> Text {
  hours = "{interval.name()}, {interval.start} to {interval.end}"
  if has_weights { "{hours}, weight {interval.weight}" } else { hours }
}

// As in "A, B and C".
pub fn listed(intervals: [Interval]) -> Text {
  var names = intervals.map(interval => interval.name())
  last = names.pop() else return "nothing"
  if names.is_empty() { last } else { "{names.join(", ")} and {last}" }
}

pub fn tell_turn(rule: Rule, turn: Turn) -> Text {
  values = rule.preferences.map(preference => tell_value(preference.measure, turn))
  tie = if turn.ties.is_empty() { "" } else { " on a tie" }
  cost = if turn.discarded.is_empty() { "" } else { ", which rules out {listed(turn.discarded)}" }
  "Takes {turn.pick.name()} ({values.join(", ")}){tie}{cost}."
}

fn tell_value(measure: Measure, turn: Turn) -> Text {
  pick = turn.pick
  match measure {
    :start => "starts at {pick.start}"
    :finish => "ends at {pick.end}"
    :length => pick.length().with_noun("hour", "hours")
    :overlaps => turn.discarded.size.with_noun("overlap", "overlaps")
    :weight => "weight {pick.weight}"
    :rate => {
      hundredths = F64(100 * pick.weight) / F64(pick.length())
      about = if hundredths.round() == hundredths { "" } else { "about " }
      "{about}{hundredths.round() / 100.0} per hour"
    }
  }
}

pub fn tell_tie_rule(has_weights: Bool) -> Text {
  weight = if has_weights { " then the greater weight," } else { "" }
  "Ties go to the earlier finish,{weight} then the earlier letter."
}

// This goes below the case's figure, which gives the order of ties whenever there is one.
pub fn tell_kind(case: Counterexample) -> Str {
  if case.is_sure() {
    "This is a sure loss: the rule falls short however its ties are settled."
  } else {
    "This case loses by a tie. A program that settles ties in another order may pass it."
  }
}

pub fn tell_spare(trimming: Trimming) -> Str {
  if has_losing_subset(trimming.essentials()) {
    "Fewer intervals can defeat the rule, but only by a tie."
  } else {
    "No interval can be spared."
  }
}

// Says what the latest of this many cuts did.
pub fn tell_cut(trimming: Trimming, cuts: Int) -> Text {
  left = trimming.after(cuts).intervals
  margin = "{trimming.found.rule.score(left)} to {best_score(left)}"
  if cuts == 0 {
    return "Here are your {left.size} intervals. The rule loses, {margin}."
  }

  removed = trimming.after(cuts - 1).intervals.filter(interval => not left.has(interval))
  cut = match trimming.steps[cuts - 1].cut {
    :remove => "Take away {listed(removed)}"
    :squeeze => "Squeeze out the spare hours"
    :lighten => "Lower the weights"
  }

  "{cut}, and the rule still loses, {margin}."
}

// The usual form of an olympiad's input: a count, and then a line for each interval.
pub fn as_test_input(intervals: [Interval], has_weights: Bool) -> Text {
  var input = "{intervals.size}\n"
  for interval in intervals {
    weight = if has_weights { " {interval.weight}" } else { "" }
    input.add("{interval.start} {interval.end}{weight}\n")
  }

  input
}
