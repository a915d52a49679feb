// A row of rules, and a board on which to break the one that's open.
import widgets/tabs
import ../core/interval { Interval }
import ../core/optimum { best_schedule }
import ../core/counterexample { accept }
import ../core/puzzle { Puzzle }
import ./coach
import ./timeline { Axis, Bar, Lane, Timeline, Track }
import ./verdict { Turns, Verdict }

pub view Workbench(id: HtmlName, label: Str, puzzles: [Puzzle], edit open: Puzzle) {
  <section id={id} class="workbench" aria-label={label}>
    <tabs.Tabs
      id="{id}-tabs"
      aria-label={label}
      items={puzzles}
      selected={@open}
      on.select={@open = value}
    >
      view label(puzzle) { {puzzle.title} }
    </tabs.Tabs>
    <tabs.Panel id="{id}-tabs"><Bench key={@open} puzzle={@open}/></tabs.Panel>
  </section>
}

view Bench(puzzle: Puzzle) {
  live board = puzzle.starter()
  live picks = puzzle.rule.picks(@board.intervals)

  <div class="leaf spread">
    <Timeline>
      <Scores puzzle={puzzle} intervals={@board.intervals}/>
      <Axis/>
      for interval in @board.intervals {
        <Track>
          <Bar interval={interval} tone={if @picks.has(interval) { :rule } else { :idle }}/>
        </Track>
      }
    </Timeline>
    <div class="commentary">
      <p class="pitch">"“{coach.pitch(puzzle)}”"</p>
      <Verdict puzzle={puzzle} intervals={@board.intervals}/>
      <Turns puzzle={puzzle} intervals={@board.intervals}/>
    </div>
  </div>
}

view Scores(puzzle: Puzzle, intervals: [Interval]) {
  live picks = puzzle.rule.picks(intervals)

  // While the rule holds, its own picks are a best schedule, so the lanes only differ if it fails.
  live best = if accept(puzzle.rule, intervals) is none { @picks } else { best_schedule(intervals) }

  <Lane label="The rule takes" picks={@picks} tone={:rule} has_weights={puzzle.has_weights}/>
  <Lane label="The best possible" picks={@best} tone={:best} has_weights={puzzle.has_weights}/>
}
