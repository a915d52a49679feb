// The reader's counterexamples, each trimmed to its essentials.
import icons { Icon }
import widgets/toasts
import ../core/interval { Interval, last_end }
import ../core/puzzle { Puzzle }
import ../core/trim { trim }
import ../work
import ./case_figure { CaseFigure, in_row_order }
import ./coach
import ./words

const wrong_rules = Puzzle.all.filter(puzzle => puzzle.can_be_broken())

pub view Gallery(on.open: Puzzle) {
  live broken = wrong_rules.count(puzzle => work.counterexample(puzzle) is not none)

  <p class="prose tally-line">
    "You've broken {@broken} of the {wrong_rules.size} wrong rules. "
    if @broken == wrong_rules.size { <em lang="pl">"Brawo! "</em> }
    "Next time a rule looks obvious, hunt for a small counterexample. If you can't find one, look for the swap."
  </p>
  <div class="gallery">
    for puzzle in wrong_rules { <Exhibit puzzle={puzzle} on.open={on.open(puzzle)}/> }
  </div>
}

view Exhibit(puzzle: Puzzle, on.open) {
  live found = work.counterexample(puzzle)
  live essentials = @found.map(found => trim(found).essentials())

  action copy_as_test(intervals: List<Interval>) {
    skip if running

    if await Clipboard.write(words.as_test_input(intervals, puzzle.has_weights)) {
      toasts.show("Copied the number of intervals, and then a line for each.", kind: :success)
    } else {
      toasts.show("This browser wouldn't copy it.", kind: :error)
    }
  }

  if @essentials is some(case) {
    <article class="leaf exhibit">
      <h3><s>{puzzle.title}</s></h3>
      <CaseFigure
        case={case}
        rows={in_row_order(case.intervals)}
        hours={last_end(case.intervals)}
        has_weights={puzzle.has_weights}
      />
      <p class="kind">{words.tell_kind(case)}</p>
      <p class="moral">{coach.moral(puzzle)}</p>
      <button class="small" on.click={copy_as_test(case.intervals)}>
        <Icon name={icons.clipboard}/>"Copy as test input"
      </button>
    </article>
  } else {
    <article class="exhibit missing">
      <h3>{puzzle.title}</h3>
      <p class="note">"No counterexample yet"</p>
      <button class="small" on.click={on.open()}>"Go and break it"</button>
    </article>
  }
}
