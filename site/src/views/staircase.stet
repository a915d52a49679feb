// Shows the dynamic program that finds the optimum, an hour at a time.
import ../core/interval { Hour, Interval, day_end, last_end, score }
import ../core/optimum { best_by_hour }
import ./timeline { Axis, Lane, Timeline }

pub view Staircase(intervals: [Interval]) {
  var chosen: Hour? = none
  live best = best_by_hour(intervals)
  live scores = @best.map(picks => score(picks))

  // Until the reader chooses, this shows the hour at which the optimum is reached.
  live hour = @chosen else last_end(@best[day_end])

  <div class="leaf spread staircase">
    <Timeline>
      <div class="stairs" style.--tallest={max(@scores[day_end], 1)} aria-hidden="true">
        for at, total in @scores key at {
          <div
            class="stair"
            role="presentation"
            class.now={at == @hour}
            class.later={at > @hour}
            style.--start={at}
            style.--score={total}
            on.click={@chosen = at}
          >
            <span>"{total}"</span>
          </div>
        }
      </div>
      <Axis/>
      <input
        type="range"
        aria-label="Hour"
        min="0"
        max={day_end}
        value={@hour}
        on.input={@chosen = value}
      />
      <Lane
        label="The best that's over by hour {@hour}"
        picks={@best[@hour]}
        tone={:best}
        has_weights={true}
      />
    </Timeline>
    <Options intervals={intervals} scores={@scores} hour={@hour}/>
  </div>
}

view Options(intervals: [Interval], scores: [Int], hour: Hour) {
  <div class="options" role="status">
    <h3>"best({hour}) = {scores[hour]}"</h3>
    if hour == 0 {
      <p>"Nothing is over when the day begins."</p>
    } else {
      <p class.winner={scores[hour - 1] == scores[hour]}>
        "Wait: best({hour - 1}) = {scores[hour - 1]}"
      </p>
    }
    for last in intervals.filter(interval => interval.end == hour) {
      total = scores[last.start] + last.weight
      <p class.winner={total == scores[hour]}>
        "End with {last.name()}: best({last.start}) + {last.weight} = {total}"
      </p>
    }
  </div>
}
