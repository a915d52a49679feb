// What every bench has: a row of tabs, and a board on which to break the rule that's open.
// puzzle_bench.stet and own_bench.stet each add the rest of what their kind shows.
import widgets/tabs
import ../core/exercise { Exercise }
import ../core/gesture { Drag }
import ../core/interval { Interval }
import ../work
import ./case_figure { Scores }
import ./editor { Editor }
import ./timeline { Axis, Timeline }
import ./toolbar { Toolbar }
import ./verdict { Turns }

// `exercise` is the open tab's. Ctrl+Z undoes its board from anywhere in the section.
pub view Workbench<T: Equal + Owned + Copy>(
  id: HtmlName,
  label: Str,
  items: [T],
  edit open: T,
  exercise: Exercise,
  tab: view(T),
  children: view(),
) {
  fn press(event: KeyEvent) {
    if (event.ctrl or event.meta) and event.key.lower_ascii() == "z" {
      event.prevent_default()
      if event.shift { work.redo_change(exercise) } else { work.undo_change(exercise) }
    }
  }

  <section id={id} class="workbench" tabindex="-1" aria-label={label} on.keydown={press(event)}>
    <tabs.Tabs
      id="{id}-tabs"
      aria-label={label}
      items={items}
      selected={@open}
      on.select={@open = value}
    >
      view label(item) { tab(item) }
    </tabs.Tabs>
    <tabs.Panel id="{id}-tabs">children()</tabs.Panel>
  </section>
}

// `commentary` goes beside the board, and gets its intervals as a drag shows them.
pub view Bench(exercise: Exercise, above: view(), commentary: view([Interval])) {
  var drag: Drag? = none
  live rule = work.rule(exercise)
  live has_weights = exercise.has_weights()
  live saved = work.board(exercise)
  live board = match @drag {
    some(moving) if moving.has_moved() => @saved.placing(moving.outcome())
    else => @saved
  }

  // If the toolbar or another tab replaces the board, the row that would hear the drag end may go.
  task abandon_drag {
    restart on @saved

    @drag = none
  }

  // Ctrl+Z waits for a drag to end.
  fn press(event: KeyEvent) {
    if @drag is not none { event.stop_propagation() }
    if event.key == "Escape" { @drag = none }
  }

  <div class="leaf spread" class.weighted={@has_weights} on.keydown={press(event)}>
    above()
    <div class="board">
      <Timeline>
        <Scores rule={@rule} intervals={@board.intervals} has_weights={@has_weights}/>
        <Axis/>
        // A key or a second finger mustn't save a drag that's only half done.
        <Editor
          board={@board}
          picks={@rule.picks(@board.intervals)}
          has_weights={@has_weights}
          drag={edit @drag}
          on.change={if @drag is none { work.set_board(exercise, value, :reader) }}
        />
      </Timeline>
      <Toolbar exercise={exercise}/>
    </div>
    <div class="commentary">
      commentary(@board.intervals)
      <Turns rule={@rule} intervals={@board.intervals} has_weights={@has_weights}/>
    </div>
  </div>
}
