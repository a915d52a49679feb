// A row of rules, and a board on which to break the one that's open.
import widgets/tabs
import ../core/puzzle { Puzzle }
import ../core/gesture { Drag }
import ../work
import ./case_figure { Scores }
import ./coach
import ./editor { Editor }
import ./hints { Hints }
import ./timeline { Axis, Timeline }
import ./toolbar { Toolbar }
import ./travel { go_to }
import ./verdict { Turns, Verdict }

// on.finish hears that the reader wants to carry on from the last rule.
pub view Workbench(id: HtmlName, label: Str, puzzles: [Puzzle], edit open: Puzzle, on.finish) {
  fn open_next() {
    next = puzzles.first_where(puzzle => Int(puzzle) > Int(@open)) else return on.finish()
    @open = next
    go_to(id)
  }

  fn press(event: KeyEvent) {
    if (event.ctrl or event.meta) and event.key.lower_ascii() == "z" {
      event.prevent_default()
      if event.shift { work.redo_change(@open) } else { work.undo_change(@open) }
    }
  }

  <section id={id} class="workbench" tabindex="-1" aria-label={label} on.keydown={press(event)}>
    <tabs.Tabs
      id="{id}-tabs"
      aria-label={label}
      items={puzzles}
      selected={@open}
      on.select={@open = value}
    >
      view label(puzzle) { <Standing puzzle={puzzle}/> }
    </tabs.Tabs>
    <tabs.Panel id="{id}-tabs">
      <Bench key={@open} puzzle={@open} on.next={open_next()}/>
    </tabs.Panel>
  </section>
}

view Standing(puzzle: Puzzle) {
  if work.counterexample(puzzle) is none {
    <span>{puzzle.title}</span>
    <small>"Still standing"</small>
  } else {
    <s>{puzzle.title}</s>
    <small class="fallen">"Broken"</small>
  }
}

view Bench(puzzle: Puzzle, on.next) {
  var drag: Drag? = none
  live saved = work.board(puzzle)
  live board = match @drag {
    some(moving) if moving.has_moved() => @saved.placing(moving.outcome())
    else => @saved
  }

  // If the toolbar or another tab replaces the board, the row that would hear the drag end may go.
  task abandon_drag {
    restart on @saved

    @drag = none
  }

  // Ctrl+Z waits for a drag to end.
  fn press(event: KeyEvent) {
    if @drag is not none { event.stop_propagation() }
    if event.key == "Escape" { @drag = none }
  }

  <div class="leaf spread" class.weighted={puzzle.has_weights} on.keydown={press(event)}>
    <div>
      <Timeline>
        <Scores puzzle={puzzle} intervals={@board.intervals}/>
        <Axis/>
        // A key or a second finger mustn't save a drag that's only half done.
        <Editor
          board={@board}
          picks={puzzle.rule.picks(@board.intervals)}
          has_weights={puzzle.has_weights}
          drag={edit @drag}
          on.change={if @drag is none { work.set_board(puzzle, value, :reader) }}
        />
      </Timeline>
      <Toolbar puzzle={puzzle}/>
    </div>
    <div class="commentary">
      <p class="pitch">"“{coach.pitch(puzzle)}”"</p>
      <Verdict puzzle={puzzle} intervals={@board.intervals} on.next={on.next()}/>
      <Hints puzzle={puzzle} on.next={on.next()}/>
      <Turns puzzle={puzzle} intervals={@board.intervals}/>
    </div>
  </div>
}
