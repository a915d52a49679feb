// The reader's counterexamples, each trimmed to its essentials.
import icons { Icon }
import widgets/toasts
import ../core/counterexample { Counterexample }
import ../core/gaps { leave_gaps, touching_hours }
import ../core/interval { Interval, last_end }
import ../core/own_rule { OwnRule, title_of }
import ../core/puzzle { Puzzle }
import ../core/trim { trim }
import ../core/workshop { max_entries }
import ../work
import ./case_figure { CaseFigure, in_row_order }
import ./coach
import ./words

const wrong_rules = Puzzle.all.filter(puzzle => puzzle.can_be_broken())

// This only changes how the cases are shown and copied, and isn't saved.
var leaves_gaps = false

pub view Gallery(on.open: Puzzle) {
  live broken = wrong_rules.count(puzzle => work.counterexample(puzzle) is not none)

  <p class="prose tally-line">
    "You've broken {@broken} of the {wrong_rules.size} wrong rules. "
    if @broken == wrong_rules.size { <em lang="pl">"Brawo! "</em> }
    "Next time a rule looks obvious, hunt for a small counterexample. If you can't find one, look for the swap."
  </p>
  <div class="gaps">
    <label>
      <input
        type="checkbox"
        autocomplete="off"
        aria-describedby="gaps-purpose"
        checked={edit @leaves_gaps}
      />
      "Leave gaps"
    </label>
    <p id="gaps-purpose" class="note">
      "For tasks in which intervals that touch, as 0–1 and 1–2 do, count as overlapping."
    </p>
  </div>
  <div class="gallery">
    for puzzle in wrong_rules { <Exhibit puzzle={puzzle} on.open={on.open(puzzle)}/> }
  </div>
  <section class="own" tabindex="-1" aria-label="Rules that you built">
    <h3>"Rules that you built"</h3>
    <p class="note">
      "Break a rule of your own, and you can keep it here. There's room for {max_entries}, and you've kept {work.kept_rules.size}."
    </p>
    <div class="gallery">
      for own in work.kept_rules key own { <Entry own={own}/> }
    </div>
  </section>
}

view Exhibit(puzzle: Puzzle, on.open) {
  live found = work.counterexample(puzzle)

  if @found is some(found) {
    <article class="leaf exhibit">
      <h3><s>{puzzle.title}</s></h3>
      <Essentials found={found} has_weights={puzzle.has_weights}>
        <p class="moral handwriting">{coach.moral(puzzle)}</p>
      </Essentials>
    </article>
  } else {
    <article class="exhibit missing">
      <h3>{puzzle.title}</h3>
      <p class="note">"No counterexample yet"</p>
      <button class="small" on.click={on.open()}>"Go and break it"</button>
    </article>
  }
}

view Entry(own: OwnRule) {
  live title = title_of(own.goal, own.rule)
  live found = work.own_counterexample(own)

  <article class="leaf exhibit entry">
    <div class="top">
      <h3>
        if @found is none { {@title} } else { <s>{@title}</s> }
      </h3>
      <button class="ghost small" aria-label="Remove {@title}" on.click={work.remove_entry(own)}>
        <Icon name={icons.trash_2}/>"Remove"
      </button>
    </div>
    if @found is some(found) {
      <Essentials found={found} has_weights={own.goal.has_weights}/>
    } else {
      <p class="note">"What was saved for this rule isn't a counterexample."</p>
    }
  </article>
}

view Essentials(found: Counterexample, has_weights: Bool, children: view()) {
  live trimmed = trim(found).essentials()
  live case = if @leaves_gaps { leave_gaps(@trimmed) } else { @trimmed }

  action copy_as_test(intervals: List<Interval>) {
    skip if running

    if await Clipboard.write(words.as_test_input(intervals, has_weights)) {
      toasts.show("Copied the number of intervals, and then a line for each.", kind: :success)
    } else {
      toasts.show("This browser wouldn't copy it.", kind: :error)
    }
  }

  <CaseFigure
    case={@case}
    rows={in_row_order(@case.intervals)}
    hours={last_end(@case.intervals)}
    has_weights={has_weights}
  />
  <p class="kind">{words.tell_kind(@case)}</p>
  if @leaves_gaps and not touching_hours(@case.intervals).is_empty() {
    <p class="touching">
      "Intervals touch in this case. The page found no way to leave gaps and keep the loss."
    </p>
  }
  children()
  <button class="small" on.click={copy_as_test(@case.intervals)}>
    <Icon name={icons.clipboard}/>"Copy as test input"
  </button>
}
