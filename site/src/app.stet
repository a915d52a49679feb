import ./core/puzzle { Puzzle, unweighted_puzzles }
import ./views/judge { Judge }
import ./views/workbench { Workbench }

var shortcut = Puzzle.earliest_start

view Page() {
  <main>
    <Masthead/>
    <Workbench
      id="shortcuts"
      label="Rules"
      puzzles={unweighted_puzzles}
      open={edit @shortcut}
      on.finish={Window.scroll_to("testing")}
    />
    <Testing/>
  </main>
}

view Masthead() {
  <header class="masthead">
    <div>
      <p class="kicker">"Olympiad training"</p>
      <h1>"Break the " <em>"Greedy"</em> " Rule"</h1>
    </div>
    <p class="prose">
      "One hall, one day, too many bookings. "
      <strong>"Pick as many intervals as you can, with no two overlapping."</strong>
      " Here are four rules that sound right, and only one is. Drag the intervals until the others fail."
    </p>
  </header>
}

view Chapter(id: HtmlName, kicker: Str, title: Str, children: view()) {
  <section id={id} class="chapter" aria-label={title}>
    <p class="kicker">{kicker}</p>
    <h2>{title}</h2>
    children()
  </section>
}

view Testing() {
  fn open(puzzle: Puzzle) {
    @shortcut = puzzle
    Window.scroll_to("shortcuts")
  }

  <Chapter id="testing" kicker="Evidence" title="Passing tests proves nothing">
    <p class="prose">
      "If you can't break a rule, let the machine try. Each square is a random board of twelve intervals, and turns red if the rule falls short there."
    </p>
    <Judge on.open={open(value)}/>
    <p class="prose">
      "Fewest overlaps first passes over 99.8% of these, and it's wrong. Earliest finish first might just be wrong more rarely. To trust it, we need an argument that covers every board."
    </p>
  </Chapter>
}
