// Plays the trimming of a counterexample, one cut at a time.
import icons { Icon }
import ../core/board { Board }
import ../core/exercise { Exercise }
import ../core/interval { day_end, last_end, relettered }
import ../core/trim { Trimming }
import ../work
import ./case_figure { CaseFigure, in_row_order }
import ./dialog_frame { DialogFrame }
import ./words

const pause = 1300ms

pub view Trimmer(exercise: Exercise, trimming: Trimming, moral: Str, on.close, on.next) {
  var cuts = 0
  var is_playing = true
  live case = trimming.after(@cuts)
  live rows = in_row_order(trimming.found.intervals).map(first => trimming.last_seen(first, @cuts))
  live is_done = @cuts == trimming.steps.size

  // The figure zooms in once the spare hours have gone.
  live is_squeezed = trimming.steps[..@cuts].any(step => step.cut == :squeeze)
  live hours = if @is_squeezed or @is_done { last_end(@case.intervals) } else { day_end }

  task play {
    run while @is_playing

    while not @is_done {
      await sleep(pause)
      @cuts += 1
    }
  }

  fn scrub(cuts_made: Int) {
    @is_playing = false
    @cuts = cuts_made
  }

  fn put_on_board() {
    work.set_board(exercise, Board(relettered(trimming.essentials().intervals)), :page)
    on.close()
  }

  <DialogFrame class="trimmer" aria-label="Trimming your counterexample" on.close={on.close()}>
    view heading() { <s>{exercise.title(trimming.found.rule)}</s> }
    <div class="story">
      <CaseFigure case={@case} rows={@rows} hours={@hours} has_weights={exercise.has_weights()}/>
      <div class="caption" role="status">
        <p>{words.tell_cut(trimming, @cuts)}</p>
        if @is_done {
          <p class="kind">{words.tell_kind(trimming.essentials())}</p>
          <p class="moral handwriting">"{words.tell_spare(trimming)} {moral}"</p>
        }
      </div>
    </div>
    view controls() {
      if not trimming.steps.is_empty() {
        <input
          type="range"
          aria-label="Cuts made"
          min="0"
          max={trimming.steps.size}
          value={@cuts}
          on.input={scrub(value)}
        />
      }
      <button on.click={put_on_board()}>"Put it on my board"</button>
      <button class="primary" on.click={on.next()}>
        "Carry on" <Icon name={icons.arrow_right}/>
      </button>
    }
  </DialogFrame>
}
