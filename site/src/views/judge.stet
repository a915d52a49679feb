// Runs rounds of random tests, and draws a square for each verdict.
import icons { Icon }
import random
import ../core/board { Board }
import ../core/puzzle { Puzzle, unweighted_puzzles }
import ../core/stress { Tally, random_board, round_size }
import ../work

const columns = 25

pub view Judge(on.open: Puzzle) {
  var tallies = unweighted_puzzles.map(puzzle => Tally { puzzle })

  action run_round() {
    skip if running

    var rng = random.new(Random.below(1 << 32))
    for edit tally in @tallies { tally.round.clear() }
    for count in 1..=round_size {
      intervals = random_board(edit rng)
      for edit tally in @tallies { tally.judge(intervals) }
      if count % columns == 0 { await sleep(50ms) }
    }
  }

  fn open_failure(tally: Tally) {
    found = tally.last_failure else return
    work.set_board(:given(tally.puzzle), Board(found.intervals), :page)
    on.open(tally.puzzle)
  }

  <div class="leaf judge">
    <button class="primary" on.click={run_round()}>
      <Icon name={icons.dices}/>"Run {round_size} random tests"
    </button>
    <div class="tallies">
      for tally in @tallies { <Results tally={tally} on.open={open_failure(tally)}/> }
    </div>
  </div>
}

view Results(tally: Tally, on.open) {
  <article class="tally" aria-label={tally.puzzle.title}>
    <h3>{tally.puzzle.title}</h3>
    <svg viewBox="0 0 {columns} {round_size / columns}" aria-hidden="true">
      <path class="untested" d={squares(List.filled(round_size, true), true)}/>
      <path class="passed" d={squares(tally.round, true)}/>
      <path class="failed" d={squares(tally.round, false)}/>
    </svg>
    if tally.tests == 0 {
      <p class="note">"Not tested yet"</p>
    } else if tally.failures == 0 {
      <p class="right">"Passed all {tally.tests.with_commas()}"</p>
    } else {
      <p class="wrong">"Wrong on {tally.failures.with_commas()} of {tally.tests.with_commas()}"</p>
      <button class="link" on.click={on.open()}>"Open a failing board"</button>
    }
  </article>
}

// An SVG path with a square for each test that has this verdict.
fn squares(verdicts: [Bool], wanted: Bool) -> Text {
  var path = ""
  for at, verdict in verdicts {
    if verdict == wanted { path.add("M{at % columns} {at / columns}h.8v.8h-.8z") }
  }

  path
}
