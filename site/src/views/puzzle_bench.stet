// The bench for a row of the page's own rules.
import ../core/exercise { Exercise }
import ../core/puzzle { Puzzle }
import ../work
import ./coach
import ./hints { Hints }
import ./travel { go_to }
import ./verdict { Verdict }
import ./workbench { Bench, Workbench }

// on.finish hears that the reader wants to carry on from the last rule.
pub view PuzzleBench(id: HtmlName, label: Str, puzzles: [Puzzle], edit open: Puzzle, on.finish) {
  live exercise = Exercise.given(@open)

  fn open_next() {
    at = puzzles.find(@open) else panic("the open tab is one of the row")
    next = puzzles.get(at + 1) else return on.finish()
    @open = next
    go_to(id)
  }

  <Workbench id={id} label={label} items={puzzles} open={edit @open} exercise={@exercise}>
    view tab(puzzle) { <Standing puzzle={puzzle}/> }
    <Bench key={@open} exercise={@exercise}>
      view commentary(intervals) {
        <p class="pitch">"“{coach.pitch(@open)}”"</p>
        <Verdict
          exercise={@exercise}
          intervals={intervals}
          moral={coach.moral(@open)}
          on.next={open_next()}
        />
        <Hints puzzle={@open} on.next={open_next()}/>
      }
    </Bench>
  </Workbench>
}

view Standing(puzzle: Puzzle) {
  if work.counterexample(puzzle) is none {
    <span>{puzzle.title}</span>
    <small>"Still standing"</small>
  } else {
    <s>{puzzle.title}</s>
    <small class="fallen">"Broken"</small>
  }
}
