import ../core/counterexample { Counterexample, accept }
import ../core/greedy { Rule }
import ../core/interval { Interval }
import ../core/optimum { best_schedule }
import ./timeline { Axis, Bar, Lane, Timeline, Track }
import ./words

pub view Scores(rule: Rule, intervals: [Interval], has_weights: Bool) {
  live picks = rule.picks(intervals)

  // While the rule holds, its own picks are a best schedule, so the lanes only differ if it fails.
  live best = if accept(rule, intervals) is none { @picks } else { best_schedule(intervals) }

  <Lane label="The rule takes" picks={@picks} tone={:rule} has_weights={has_weights}/>
  <Lane label="The best possible" picks={@best} tone={:best} has_weights={has_weights}/>
}

pub fn in_row_order(intervals: [Interval]) -> List<Interval> {
  intervals.sorted_by(interval => (interval.start, interval.end))
}

// A row folds away once the case no longer has its interval.
pub view CaseFigure(case: Counterexample, rows: [Interval], hours: Int, has_weights: Bool) {
  live picks = case.rule.picks(case.intervals)
  live has_ties = case.rule.turns(case.intervals).any(turn => not turn.ties.is_empty())

  <Timeline hours={hours}>
    <Scores rule={case.rule} intervals={case.intervals} has_weights={has_weights}/>
    <Axis hours={hours}/>
    <div class="rows" style.--count={rows.size}>
      for shown in rows {
        is_kept = case.intervals.has(shown)
        <div class={if is_kept { "kept" } else { "gone" }} aria-hidden={not is_kept}>
          <Track>
            <Bar
              interval={shown}
              tone={if @picks.has(shown) { :rule } else { :idle }}
              has_weights={has_weights}
            />
          </Track>
        </div>
      }
    </div>
  </Timeline>
  <p class="note">
    if @has_ties { {words.tell_tie_rule(has_weights)} }
  </p>
}
