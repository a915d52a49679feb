// Where the reader chooses a best answer of their own.
import icons { Icon }
import ../core/answer { Answer }
import ../core/greedy { Rule, is_free }
import ../core/interval { Interval, in_time_order }
import ../core/optimum { best_score }
import ../work
import ./timeline { Axis, Bar, Lane, Timeline, Track }
import ./words

pub view Picker(on.redraw, on.next) {
  live answer = work.answer

  <div class="leaf spread picker">
    <Timeline>
      <Lane label="Your answer" picks={@answer.picks} tone={:yours}/>
      <Axis/>
      for interval in @answer.intervals { <Choice interval={interval} answer={@answer}/> }
    </Timeline>
    <div class="commentary">
      <p class="prose" role="status">{appraisal(@answer)}</p>
      if @answer.is_best() and not @answer.picks.is_empty() {
        <button class="primary" on.click={on.next()}>
          "On to the proof" <Icon name={icons.arrow_down}/>
        </button>
      } else if not @answer.is_best() {
        <button on.click={work.set_picks(@answer.stand_in().picks.map(pick => pick.id))}>
          "Pick for me"
        </button>
      }
      <button class="ghost" disabled={@answer.picks.is_empty()} on.click={work.set_picks([])}>
        "Drop my picks"
      </button>
      <button class="ghost" on.click={on.redraw()}>"Change this board"</button>
    </div>
  </div>
}

view Choice(interval: Interval, answer: Answer) {
  live is_picked = answer.picks.has(interval)

  <Track>
    <Bar
      interval={interval}
      tone={if @is_picked { :yours } else { :idle }}
      class.blocked={not @is_picked and not is_free(interval, answer.picks)}
      aria-hidden="true"
    />
    <button
      class="plain span choice"
      style.--start={interval.start}
      style.--end={interval.end}
      aria-label="Pick {words.describe(interval, false)}"
      aria-pressed={@is_picked}
      on.click={work.set_picks(work.answer.toggled(interval))}
    ></button>
  </Track>
}

fn appraisal(answer: Answer) -> Text {
  best = best_score(answer.intervals)
  if answer.intervals.is_empty() {
    "This board is empty. Draw some intervals on it first."
  } else if answer.picks.is_empty() {
    "Click intervals to pick them. There's room for {best}."
  } else if not answer.is_best() {
    "You have {answer.picks.size}, and there's a way to fit {best}."
  } else if in_time_order(answer.picks) == Rule(:earliest_finish).picks(answer.intervals) {
    "That's a best answer, but it's the rule's own, so there'll be nothing to swap. Is there another?"
  } else {
    "You have {best}, and nobody can do better. It isn't what the rule would take, though."
  }
}
