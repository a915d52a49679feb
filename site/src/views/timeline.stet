// The pieces that every figure is drawn from. CSS places them, from their hours.
import ../core/interval { Interval, day_end, in_time_order, score }
import ./words

// Whose pick a bar is.
pub type Tone = idle | rule | best | yours

// Squared paper that spans this many hours.
pub view Timeline(hours: Int = day_end, children: view()) {
  <div class="timeline" style.--hours={hours}>children()</div>
}

pub view Axis(hours: Int = day_end) {
  <div class="axis" aria-hidden="true">
    for hour in 0..=hours {
      if hours <= 12 or hour % 3 == 0 { <span style.--start={hour}>"{hour}"</span> }
    }
  </div>
}

pub view Track(children: view(), ...div) {<div class="track" ...>children()</div>}

pub view Bar(interval: Interval, tone: Tone, has_weights: Bool = false, ...div) {
  <div
    class="bar span tone-{tone.name}"
    style.--start={interval.start}
    style.--end={interval.end}
    role="img"
    aria-label={words.describe(interval, has_weights)}
    ...
  >
    <b>{interval.name()}</b>
    if has_weights { <span class="weight">" {interval.weight}"</span> }
  </div>
}

// A schedule on a single line, with its score.
pub view Lane(label: Str, picks: [Interval], tone: Tone, has_weights: Bool = false) {
  <LaneFrame label={label} tone={tone} total={score(picks)}>
    for pick in in_time_order(picks) {
      <Bar interval={pick} tone={tone} has_weights={has_weights}/>
    }
  </LaneFrame>
}

pub view LaneFrame(label: Str, tone: Tone, total: Int?, children: view()) {
  <div class="lane lane-{tone.name}" role="group" aria-label={label}>
    <span class="lane-label">{label}</span>
    <Track>children()</Track>
    if total is some(points) { <span class="score">"{points}"</span> }
  </div>
}
