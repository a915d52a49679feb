// Runs rounds of random tests, and draws a square for each verdict.
import icons { Icon }
import random
import ../core/board { Board }
import ../core/exercise { Exercise }
import ../core/stress { Tally, random_board, round_size }
import ../work

// This many squares are filled in at a time.
const batch_size = 25

// `columns` is how many squares go in each row of a rule's results.
pub table Layout | columns: Int {
  side_by_side   | 25
  full_width     | 50
}

// The exercises are tested on the same boards, with the rules that they had when this was first
// drawn. So one whose rule can change needs a key. on.open hears the position of an exercise that
// has been given a failing board.
pub view Judge(exercises: [Exercise], label: Str, layout: Layout, on.open: Size) {
  var tallies = exercises.map(exercise => Tally { rule: work.rule(exercise) })

  action run_round() {
    skip if running

    has_weights = exercises.all(exercise => exercise.has_weights())
    var rng = random.new(Random.below(1 << 32))
    for edit tally in @tallies { tally.round.clear() }
    for count in 1..=round_size {
      intervals = random_board(edit rng, has_weights)
      for edit tally in @tallies { tally.judge(intervals) }
      if count % batch_size == 0 { await sleep(50ms) }
    }
  }

  fn open_failure(at: Size, tally: Tally) {
    found = tally.last_failure else return
    work.set_board(exercises[at], Board(found.intervals), :page)
    on.open(at)
  }

  <div class="leaf judge" class.full-width={layout is :full_width}>
    <button class="primary" on.click={run_round()}><Icon name={icons.dices}/>{label}</button>
    <div class="tallies">
      for at, tally in @tallies key at {
        <Results
          title={exercises[at].title(tally.rule)}
          tally={tally}
          columns={layout.columns}
          on.open={open_failure(at, tally)}
        />
      }
    </div>
  </div>
}

view Results(title: Str, tally: Tally, columns: Int, on.open) {
  <article class="tally" aria-label={title}>
    <h3>{title}</h3>
    <svg viewBox="0 0 {columns} {round_size / columns}" aria-hidden="true">
      <path class="untested" d={squares(List.filled(round_size, true), true, columns)}/>
      <path class="passed" d={squares(tally.round, true, columns)}/>
      <path class="failed" d={squares(tally.round, false, columns)}/>
    </svg>
    if tally.tests == 0 {
      <p class="note">"Not tested yet"</p>
    } else if tally.failures == 0 {
      <p class="right">"Passed all {tally.tests.with_commas()}"</p>
    } else {
      <p class="wrong">"Wrong on {tally.failures.with_commas()} of {tally.tests.with_commas()}"</p>
      <button class="link" on.click={on.open()}>"Open a failing board"</button>
    }
  </article>
}

// An SVG path with a square for each test that has this verdict.
fn squares(verdicts: [Bool], wanted: Bool, columns: Int) -> Text {
  var path = ""
  for at, verdict in verdicts {
    if verdict == wanted { path.add("M{at % columns} {at / columns}h.8v.8h-.8z") }
  }

  path
}
