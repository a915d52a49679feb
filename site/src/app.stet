import ./core/puzzle { Puzzle, unweighted_puzzles }
import ./views/workbench { Workbench }

var shortcut = Puzzle.earliest_start

view Page() {
  <main>
    <Masthead/>
    <Workbench id="shortcuts" label="Rules" puzzles={unweighted_puzzles} open={edit @shortcut}/>
  </main>
}

view Masthead() {
  <header class="masthead">
    <div>
      <p class="kicker">"Olympiad training"</p>
      <h1>"Break the " <em>"Greedy"</em> " Rule"</h1>
    </div>
    <p class="prose">
      "One hall, one day, too many bookings. "
      <strong>"Pick as many intervals as you can, with no two overlapping."</strong>
      " Here are four rules that sound right, and only one is. Drag the intervals until the others fail."
    </p>
  </header>
}
