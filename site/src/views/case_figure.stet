import ../core/counterexample { Counterexample, accept }
import ../core/interval { Interval }
import ../core/optimum { best_schedule }
import ../core/puzzle { Puzzle }
import ./timeline { Axis, Bar, Lane, Timeline, Track }

pub view Scores(puzzle: Puzzle, intervals: [Interval]) {
  live picks = puzzle.rule.picks(intervals)

  // While the rule holds, its own picks are a best schedule, so the lanes only differ if it fails.
  live best = if accept(puzzle.rule, intervals) is none { @picks } else { best_schedule(intervals) }

  <Lane label="The rule takes" picks={@picks} tone={:rule} has_weights={puzzle.has_weights}/>
  <Lane label="The best possible" picks={@best} tone={:best} has_weights={puzzle.has_weights}/>
}

// Each of the `original` intervals has a row, which folds away once the case no longer has it.
pub view CaseFigure(puzzle: Puzzle, case: Counterexample, original: [Interval], hours: Int) {
  live picks = case.rule.picks(case.intervals)

  <Timeline hours={hours}>
    <Scores puzzle={puzzle} intervals={case.intervals}/>
    <Axis hours={hours}/>
    <div class="rows" style.--count={original.size}>
      for first in original {
        kept = case.intervals.first_where(interval => interval.id == first.id)
        shown = kept else first
        <div class={if kept is none { "gone" } else { "kept" }} aria-hidden={kept is none}>
          <Track>
            <Bar
              interval={shown}
              tone={if @picks.has(shown) { :rule } else { :idle }}
              has_weights={puzzle.has_weights}
            />
          </Track>
        </div>
      }
    </div>
  </Timeline>
  if case.rule.turns(original).any(turn => not turn.ties.is_empty()) {
    <p class="note">"Ties go to the earlier finish."</p>
  }
}
