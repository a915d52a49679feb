import widgets/toasts
import ./core/exercise { Exercise }
import ./core/puzzle { Puzzle, unweighted_puzzles, weighted_puzzles }
import ./core/stress { round_size }
import ./views/gallery { Gallery }
import ./views/judge { Judge }
import ./views/own_bench { OwnBench }
import ./views/picker { Picker }
import ./views/proof { Proof }
import ./views/puzzle_bench { PuzzleBench }
import ./views/staircase { Staircase }
import ./views/travel { go_to, show_scene }
import ./work

// No button scrolls away and leaves the keyboard behind.
claim never uses Window.scroll_to except [go_to, show_scene]

var shortcut = Puzzle.earliest_start
var weighted = Puzzle.weighted_finish

fn open_puzzle(puzzle: Puzzle) {
  if puzzle.has_weights { @weighted = puzzle } else { @shortcut = puzzle }
  go_to(if puzzle.has_weights { "weights" } else { "shortcuts" })
}

view Page() {
  <main>
    <Masthead/>
    <PuzzleBench
      id="shortcuts"
      label="Rules"
      puzzles={unweighted_puzzles}
      open={edit @shortcut}
      on.finish={go_to("testing")}
    />
    <Testing/>
    <Choosing/>
    <Chapter id="proof" kicker="The proof" title="Swap it, piece by piece"><Proof/></Chapter>
    <Weights/>
    <Remedy/>
    <Building/>
    <Chapter id="notebook" kicker="To take away" title="Your notebook">
      <Gallery on.open={open_puzzle(value)}/>
    </Chapter>
    <toasts.ToastList/>
  </main>
}

view Masthead() {
  <header class="masthead">
    <div>
      <p class="kicker">"Olympiad training"</p>
      <h1>"Break the " <em>"Greedy"</em> " Rule"</h1>
    </div>
    <p class="prose">
      "One hall, one day, too many bookings. "
      <strong>"Pick as many intervals as you can, with no two overlapping."</strong>
      " Here are four rules that sound right, and only one is. Drag the intervals until the others fail."
    </p>
  </header>
}

view Chapter(id: HtmlName, kicker: Str, title: Str, children: view()) {
  <section id={id} class="chapter" tabindex="-1" aria-label={title}>
    <p class="kicker">{kicker}</p>
    <h2>{title}</h2>
    children()
  </section>
}

view Testing() {
  <Chapter id="testing" kicker="Evidence" title="Passing tests proves nothing">
    <p class="prose">
      "If you can't break a rule, let the machine try. Each square is a random board of twelve intervals, and turns red if the rule falls short there."
    </p>
    <Judge
      exercises={unweighted_puzzles.map(puzzle => Exercise.given(puzzle))}
      label="Run {round_size} random tests"
      layout={:side_by_side}
      on.open={open_puzzle(unweighted_puzzles[value])}
    />
    <p class="prose">
      "Fewest overlaps first passes over 99.8% of these, and it's wrong. Earliest finish first might just be wrong more rarely. To trust it, we need an argument that covers every board."
    </p>
  </Chapter>
}

view Choosing() {
  <Chapter id="choosing" kicker="Your turn" title="Find a best answer of your own">
    <p class="prose">
      "This is your board for earliest finish first. Forget the rule, and fit in as many intervals as you can by eye. The stranger your answer, the more the proof will have to do."
    </p>
    <Picker on.redraw={open_puzzle(:earliest_finish)} on.next={go_to("proof")}/>
  </Chapter>
}

view Weights() {
  <Chapter id="twist" kicker="The twist" title="Now some bookings pay more">
    <p class="prose">
      "Give each interval a weight, and go for the greatest total. Our swaps kept the "
      <em>"number"</em>
      " of intervals, but nothing stopped one from trading a heavy piece for a light one. Press + beside an interval, and break the rule that you just proved. Then try the two obvious repairs."
    </p>
    <PuzzleBench
      id="weights"
      label="Rules for weights"
      puzzles={weighted_puzzles}
      open={edit @weighted}
      on.finish={go_to("remedy")}
    />
  </Chapter>
}

view Remedy() {
  <Chapter id="remedy" kicker="What works instead" title="If no choice is safe, try them all">
    <p class="prose">
      "Let best(t) be the most that you can score by hour t. Either you wait through the last hour, or some interval ends at t and adds its weight to the best from before it started. Take whichever is greatest. That's dynamic programming, and it's how this page has known the optimum all along. Slide through the hours of the board above."
    </p>
    <Staircase key={@weighted} intervals={work.board(:given(@weighted)).intervals}/>
  </Chapter>
}

view Building() {
  <Chapter id="building" kicker="In a contest" title="A rule of your own">
    <p class="prose">
      "The most tempting rule is the one that you thought of yourself. Build it here, and then treat it as you did the others: attack it, test it, and try the proof on it."
    </p>
    <OwnBench id="own" label="Your own rules"/>
  </Chapter>
}
