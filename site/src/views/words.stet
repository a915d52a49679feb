// The sentences that the page works out from its data.
import ../core/greedy { Turn }
import ../core/interval { Interval }

pub fn describe(interval: Interval, has_weights: Bool) -> Text {
  hours = "{interval.name()}, {interval.start} to {interval.end}"
  if has_weights { "{hours}, weight {interval.weight}" } else { hours }
}

// As in "A, B and C".
pub fn listed(intervals: [Interval]) -> Text {
  var names = intervals.map(interval => interval.name())
  last = names.pop() else return "nothing"
  if names.is_empty() { last } else { "{names.join(", ")} and {last}" }
}

pub fn tell_turn(turn: Turn) -> Text {
  tie = if turn.ties.is_empty() { "" } else { " (tied with {listed(turn.ties)})" }
  cost = if turn.discarded.is_empty() { "" } else { ", which rules out {listed(turn.discarded)}" }
  "Takes {turn.pick.name()}{tie}{cost}."
}
