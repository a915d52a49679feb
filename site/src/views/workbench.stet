// A row of rules, and a board on which to break the one that's open.
import widgets/tabs
import ../core/exercise { Exercise }
import ../core/gesture { Drag }
import ../core/puzzle { Puzzle }
import ../core/stress { round_size }
import ../work
import ./builder { Builder }
import ./case_figure { Scores }
import ./coach
import ./editor { Editor }
import ./hints { Hints, Question }
import ./judge { Judge }
import ./swapping { TryTheSwap }
import ./timeline { Axis, Timeline }
import ./toolbar { Toolbar }
import ./travel { go_to }
import ./verdict { Turns, Verdict }

// on.finish hears that the reader wants to carry on from the last rule.
pub view Workbench(
  id: HtmlName,
  label: Str,
  exercises: [Exercise],
  edit open: Exercise,
  on.finish,
) {
  fn open_next() {
    // A rule of the reader's own can still be kept, tested and put to the coach.
    if @open is :own(_) { return }
    at = exercises.find(@open) else panic("the open tab is one of the row")
    next = exercises.get(at + 1) else return on.finish()
    @open = next
    go_to(id)
  }

  fn press(event: KeyEvent) {
    if (event.ctrl or event.meta) and event.key.lower_ascii() == "z" {
      event.prevent_default()
      if event.shift { work.redo_change(@open) } else { work.undo_change(@open) }
    }
  }

  <section id={id} class="workbench" tabindex="-1" aria-label={label} on.keydown={press(event)}>
    <tabs.Tabs
      id="{id}-tabs"
      aria-label={label}
      items={exercises}
      selected={@open}
      on.select={@open = value}
    >
      view label(exercise) {
        match exercise {
          :given(puzzle) => <Standing puzzle={puzzle}/>
          :own(goal) => "{goal.title}"
        }
      }
    </tabs.Tabs>
    <tabs.Panel id="{id}-tabs">
      <Bench key={@open} exercise={@open} on.next={open_next()}/>
      if @open is :own(goal) {
        <Judge
          key={work.own_rule(goal)}
          exercises={[@open]}
          label="Run {round_size} random tests on this rule"
          layout={:full_width}
          on.open={go_to(id)}
        />
      }
    </tabs.Panel>
  </section>
}

view Standing(puzzle: Puzzle) {
  if work.counterexample(puzzle) is none {
    <span>{puzzle.title}</span>
    <small>"Still standing"</small>
  } else {
    <s>{puzzle.title}</s>
    <small class="fallen">"Broken"</small>
  }
}

view Bench(exercise: Exercise, on.next) {
  var drag: Drag? = none
  live rule = work.rule(exercise)
  live has_weights = exercise.has_weights()
  live saved = work.board(exercise)
  live board = match @drag {
    some(moving) if moving.has_moved() => @saved.placing(moving.outcome())
    else => @saved
  }

  // If the toolbar or another tab replaces the board, the row that would hear the drag end may go.
  task abandon_drag {
    restart on @saved

    @drag = none
  }

  // Ctrl+Z waits for a drag to end.
  fn press(event: KeyEvent) {
    if @drag is not none { event.stop_propagation() }
    if event.key == "Escape" { @drag = none }
  }

  <div class="leaf spread" class.weighted={@has_weights} on.keydown={press(event)}>
    if exercise is :own(goal) {
      <Builder own={work.own_rule(goal)} on.change={work.set_rule(value)}/>
    }
    <div class="board">
      <Timeline>
        <Scores rule={@rule} intervals={@board.intervals} has_weights={@has_weights}/>
        <Axis/>
        // A key or a second finger mustn't save a drag that's only half done.
        <Editor
          board={@board}
          picks={@rule.picks(@board.intervals)}
          has_weights={@has_weights}
          drag={edit @drag}
          on.change={if @drag is none { work.set_board(exercise, value, :reader) }}
        />
      </Timeline>
      <Toolbar exercise={exercise}/>
    </div>
    <div class="commentary">
      if exercise is :given(puzzle) { <p class="pitch">"“{coach.pitch(puzzle)}”"</p> }
      <Verdict exercise={exercise} rule={@rule} intervals={@board.intervals} on.next={on.next()}/>
      match exercise {
        :given(puzzle) => <Hints puzzle={puzzle} on.next={on.next()}/>
        :own(goal) => <Question key={@rule} own={work.own_rule(goal)}>
          <TryTheSwap rule={@rule} intervals={@saved.intervals} has_weights={@has_weights}/>
        </Question>
      }
      <Turns rule={@rule} intervals={@board.intervals} has_weights={@has_weights}/>
    </div>
  </div>
}
