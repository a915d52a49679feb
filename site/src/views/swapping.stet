// "Try the swap", which steps through the proof for the reader's own rule and board.
import icons { Icon }
import ../core/counterexample { accept }
import ../core/greedy { Rule }
import ../core/interval { Interval, in_time_order, last_end, score }
import ../core/optimum { best_score }
import ../core/swapping { Swapping, Stop, Swap, try_the_swap }
import ./argument { Caption }
import ./dialog_frame { DialogFrame }
import ./timeline { Axis, Bar, LaneFrame, Timeline }
import ./words { listed }

pub view TryTheSwap(rule: Rule, intervals: [Interval], has_weights: Bool) {
  var swapping: Swapping? = none

  <button
    class="small"
    disabled={intervals.is_empty()}
    on.click={@swapping = try_the_swap(rule, intervals)}
  >
    <Icon name={icons.arrow_left_right}/>"Try the swap"
  </button>
  if @swapping is some(swapping) {
    <SwappingDialog swapping={swapping} has_weights={has_weights} on.close={@swapping = none}/>
  }
}

// The first step borrows an answer, each swap has one, and the last says how it ends.
view SwappingDialog(swapping: Swapping, has_weights: Bool, on.close) {
  var step = 0
  live last = swapping.swaps.size + 1
  live caption = if @step == 0 {
    tell_borrowing(swapping)
  } else if @step < @last {
    tell_swap(swapping.swaps[@step - 1], has_weights)
  } else {
    tell_ending(swapping)
  }

  <DialogFrame aria-label="Trying the swap" on.close={on.close()}>
    view heading() { "Try the swap" }
    <Figure
      swapping={swapping}
      settled={min(@step, swapping.swaps.size)}
      stop={if @step == @last { swapping.stop } else { none }}
      has_weights={has_weights}
    />
    <div class="caption" role="status">
      <h3>{@caption.title}</h3>
      <p>{@caption.body}</p>
    </div>
    // These aren't `disabled` at the ends, which would drop the focus.
    view controls() {
      <button aria-disabled={@step == 0} on.click={@step = max(@step - 1, 0)}>"Back"</button>
      <span class="note">"Step {@step + 1} of {@last + 1}"</span>
      <button
        class="primary"
        autofocus
        aria-disabled={@step == @last}
        on.click={@step = min(@step + 1, @last)}
      >
        "Next"
      </button>
    }
  </DialogFrame>
}

view Figure(swapping: Swapping, settled: Int, stop: Stop?, has_weights: Bool) {
  live picks = swapping.rule.picks(swapping.intervals)
  live answer = swapping.after(settled)
  live hours = last_end(swapping.intervals)

  <Timeline hours={@hours}>
    <Axis hours={@hours}/>
    <LaneFrame label="The rule takes" tone={:rule} total={score(@picks)}>
      for pick in in_time_order(@picks) {
        <Bar
          interval={pick}
          tone={:rule}
          has_weights={has_weights}
          class.clash={stop?.pick == pick}
        />
      }
    </LaneFrame>
    <LaneFrame label="The borrowed answer" tone={:yours} total={score(@answer)}>
      for piece in in_time_order(@answer) {
        <Bar
          interval={piece}
          tone={if @picks[..settled].has(piece) { :rule } else { :yours }}
          has_weights={has_weights}
          class.clash={stop?.in_the_way.has(piece) else false}
        />
      }
    </LaneFrame>
    <LaneFrame label="Swapped out" tone={:idle} total={none}>
      for piece in swapping.borrowed.filter(piece => not @answer.has(piece)) {
        <Bar interval={piece} tone={:idle} has_weights={has_weights}/>
      }
    </LaneFrame>
  </Timeline>
}

fn tell_borrowing(swapping: Swapping) -> Caption {
  is_own = swapping.rule.picks(swapping.intervals).all(pick => swapping.borrowed.has(pick))
  only = if is_own { "It's the rule's own, since there's no other. " } else { "" }
  Caption {
    title: "Borrow a best answer: {listed(swapping.borrowed)}.",
    body: "{only}We'll take the rule's picks in order, and try to fit each one in without losing anything.",
  }
}

fn tell_swap(swap: Swap, has_weights: Bool) -> Caption {
  (pick, piece) = (swap.pick.name(), swap.piece.name())
  if swap.pick == swap.piece {
    return Caption {
      title: "Keep {pick}.",
      body: "The rule takes {pick}, which is already in the answer.",
    }
  }

  weight = if has_weights { ", which weighs the same" } else { "" }
  total = if has_weights { " and a total of {score(swap.answer)}" } else { "" }
  Caption {
    title: "Swap {piece} for {pick}.",
    body: "The rule takes {pick}, which overlaps only {piece}{weight}. That's still {swap.answer.size.with_noun("interval", "intervals")}{total}, with no overlap.",
  }
}

fn tell_ending(swapping: Swapping) -> Caption {
  Stop { pick, in_the_way } = swapping.stop else return Caption {
    title: "The swaps reach the end.",
    body: "A best answer has become the rule's, so the rule holds on this board. But one board proves nothing about the others.",
  }

  reason = match in_the_way {
    [piece] => "{pick.name()} is lighter than {piece.name()}, the piece in its way, {pick.weight} to {piece.weight}."
    else =>
      "{pick.name()} overlaps {listed(in_the_way)}, so it can't be swapped for just one piece."
  }

  scored = swapping.rule.score(swapping.intervals)
  outcome = if accept(swapping.rule, swapping.intervals) is none {
    "The rule still holds on this board, with {scored}. A failed proof isn't a counterexample."
  } else {
    "The rule loses on this board, {scored} to {best_score(swapping.intervals)}."
  }

  Caption { title: "The swaps stop at {pick.name()}.", body: "{reason} {outcome}" }
}
