// Runs rounds of random tests, and draws a square for each verdict.
import icons { Icon }
import random
import ../core/board { Board }
import ../core/exercise { Exercise }
import ../core/stress { Tally, random_board, round_size }
import ../work

// This many squares are filled in at a time.
const batch_size = 25

// The exercises are tested on the same boards, with the rules that they had when this was first
// drawn. So one whose rule can change needs a key.
pub view Judge(exercises: [Exercise], has_weights: Bool = false, on.open: Exercise) {
  var tallies = exercises.map(exercise => Tally { rule: work.rule(exercise) })
  live is_alone = exercises.size == 1

  action run_round() {
    skip if running

    var rng = random.new(Random.below(1 << 32))
    for edit tally in @tallies { tally.round.clear() }
    for count in 1..=round_size {
      intervals = random_board(edit rng, has_weights)
      for edit tally in @tallies { tally.judge(intervals) }
      if count % batch_size == 0 { await sleep(50ms) }
    }
  }

  fn open_failure(exercise: Exercise, tally: Tally) {
    found = tally.last_failure else return
    work.set_board(exercise, Board(found.intervals), :page)
    on.open(exercise)
  }

  <div class="leaf judge" class.alone={@is_alone}>
    <button class="primary" on.click={run_round()}>
      <Icon name={icons.dices}/>
      "Run {round_size} random tests{if @is_alone { " on this rule" } else { "" }}"
    </button>
    <div class="tallies">
      for at, tally in @tallies key at {
        <Results
          title={exercises[at].title(tally.rule)}
          tally={tally}
          columns={if @is_alone { 50 } else { 25 }}
          on.open={open_failure(exercises[at], tally)}
        />
      }
    </div>
  </div>
}

view Results(title: Str, tally: Tally, columns: Int, on.open) {
  <article class="tally" aria-label={title}>
    <h3>{title}</h3>
    <svg viewBox="0 0 {columns} {round_size / columns}" aria-hidden="true">
      <path class="untested" d={squares(List.filled(round_size, true), true, columns)}/>
      <path class="passed" d={squares(tally.round, true, columns)}/>
      <path class="failed" d={squares(tally.round, false, columns)}/>
    </svg>
    if tally.tests == 0 {
      <p class="note">"Not tested yet"</p>
    } else if tally.failures == 0 {
      <p class="right">"Passed all {tally.tests.with_commas()}"</p>
    } else {
      <p class="wrong">"Wrong on {tally.failures.with_commas()} of {tally.tests.with_commas()}"</p>
      <button class="link" on.click={on.open()}>"Open a failing board"</button>
    }
  </article>
}

// An SVG path with a square for each test that has this verdict.
fn squares(verdicts: [Bool], wanted: Bool, columns: Int) -> Text {
  var path = ""
  for at, verdict in verdicts {
    if verdict == wanted { path.add("M{at % columns} {at / columns}h.8v.8h-.8z") }
  }

  path
}
