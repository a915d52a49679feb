// The rows in which intervals are drawn, dragged and stretched.
import icons { Icon }
import ../core/board { Board }
import ../core/gesture { Drag, Grip, new_interval, reweighted, shifted, stretched }
import ../core/interval { Id, Interval, day_end, max_intervals, max_weight }
import ./timeline { Bar, Track }
import ./words

const fewest_rows = 8

// `board` already shows the drag that's under way, but on.change only hears of that when it ends.
pub view Editor(
  board: Board,
  picks: [Interval],
  has_weights: Bool,
  edit drag: Drag?,
  on.change: Board,
) {
  // There's an empty row below the last interval, until the letters run out.
  live row_count = ((board.intervals.last()?.id else 0) + 2).clamp(fewest_rows, max_intervals)

  <div class="editor">
    for id in 0..@row_count {
      <Row
        id={id}
        interval={board.get(id)}
        is_picked={picks.any(pick => pick.id == id)}
        has_weights={has_weights}
        drag={edit @drag}
        on.place={on.change(board.placing(value))}
        on.remove={on.change(board.removing(id))}
      />
    }
  </div>
}

fn hour_at(event: PointerEvent) -> F64 { event.x * F64(day_end) / max(event.width, 1.0) }

view Row(
  id: Id,
  interval: Interval?,
  is_picked: Bool,
  has_weights: Bool,
  edit drag: Drag?,
  on.place: Interval,
  on.remove,
) {
  // A press on a bar notes its grip here, and then bubbles to the track, which knows the hour.
  var pressed: Grip? = none
  live spare = new_interval(id, F64(day_end / 2))

  fn grab(event: PointerEvent) {
    grip = @pressed.take() else if interval is none { :blank } else { return }
    if event.button != 0 or @drag is some(other) and other.pointer != event.id { return }
    hour = hour_at(event)
    held = interval else new_interval(id, hour)
    @drag = Drag { pointer: event.id, grip, held, from: hour, to: hour }
  }

  fn follow(event: PointerEvent) {
    if @drag is some(drag) and drag.pointer == event.id {
      @drag = Drag { ..drag, to: hour_at(event) }
    }
  }

  fn let_go(event: PointerEvent) {
    if @drag is some(drag) and drag.pointer == event.id {
      outcome = drag.outcome()
      @drag = none
      on.place(outcome)
    }
  }

  fn press(event: KeyEvent, focused: Interval) {
    if event.alt or event.ctrl or event.meta { return }
    match event.key {
      "ArrowLeft" =>
        on.place(if event.shift { stretched(focused, -1) } else { shifted(focused, -1) })
      "ArrowRight" =>
        on.place(if event.shift { stretched(focused, 1) } else { shifted(focused, 1) })
      "ArrowUp" if has_weights => on.place(reweighted(focused, 1))
      "ArrowDown" if has_weights => on.place(reweighted(focused, -1))
      "Delete" | "Backspace" => on.remove()
      else => return
    }

    event.prevent_default()
  }

  <div class="line" class.vacant={interval is none} data-row={@spare.name()} tabindex="-1">
    <Track
      on.pointerdown={grab(event)}
      on.pointermove={follow(event)}
      on.pointerup={let_go(event)}
      on.pointercancel={if @drag?.pointer == event.id { @drag = none }}
    >
      if interval is some(shown) {
        <div
          class="piece span"
          class.held={@drag?.held.id == id}
          style.--start={shown.start}
          style.--end={shown.end}
          tabindex="0"
          role="slider"
          aria-label="Interval {shown.name()}"
          aria-valuemin={0}
          aria-valuemax={day_end - shown.length()}
          aria-valuenow={shown.start}
          aria-valuetext={words.describe(shown, has_weights)}
          on.keydown={press(event, shown)}
          on.pointerdown={@pressed = @pressed else :body}
        >
          <span class="grip grip-start" on.pointerdown={@pressed = :start}>"{shown.start}"</span>
          <span class="grip grip-end" on.pointerdown={@pressed = :end}>"{shown.end}"</span>
        </div>
        <Bar
          interval={shown}
          tone={if is_picked { :rule } else { :idle }}
          has_weights={has_weights}
          aria-hidden="true"
        />
      } else {
        <span class="invitation">"Drag here to draw {@spare.name()}"</span>
      }
    </Track>
    <div class="row-controls">
      if has_weights and interval is some(shown) {
        <Weigher interval={shown} on.change={on.place(value)}/>
      }
      <button
        class="plain"
        aria-label="{if interval is none { "Add" } else { "Remove" }} {@spare.name()}"
        on.click={if interval is none { on.place(@spare) } else { on.remove() }}
      >
        <Icon name={if interval is none { icons.plus } else { icons.x }}/>
      </button>
    </div>
  </div>
}

view Weigher(interval: Interval, on.change: Interval) {
  <div class="weigher">
    <button
      class="plain"
      aria-label="Make {interval.name()} lighter"
      disabled={interval.weight == 1}
      on.click={on.change(reweighted(interval, -1))}
    >
      <Icon name={icons.minus}/>
    </button>
    <b>"{interval.weight}"</b>
    <button
      class="plain"
      aria-label="Make {interval.name()} heavier"
      disabled={interval.weight == max_weight}
      on.click={on.change(reweighted(interval, 1))}
    >
      <Icon name={icons.plus}/>
    </button>
  </div>
}
