// "Try the swap", which steps through the proof for the reader's own rule and board.
import icons { Icon }
import widgets/dialog
import ../core/attempt { Attempt, Stop, Swap, try_the_swap }
import ../core/counterexample { accept }
import ../core/greedy { Rule }
import ../core/interval { Interval, in_time_order, last_end, score }
import ../core/optimum { best_score }
import ./argument { Caption }
import ./timeline { Axis, Bar, LaneFrame, Timeline }
import ./words { listed }

pub view SwapButton(rule: Rule, intervals: [Interval], has_weights: Bool) {
  var attempt: Attempt? = none

  <button
    class="small"
    disabled={intervals.is_empty()}
    on.click={@attempt = try_the_swap(rule, intervals)}
  >
    <Icon name={icons.arrow_left_right}/>"Try the swap"
  </button>
  if @attempt is some(attempt) {
    <Trial attempt={attempt} has_weights={has_weights} on.close={@attempt = none}/>
  }
}

// The first step borrows an answer, each swap has one, and the last says how it ends.
view Trial(attempt: Attempt, has_weights: Bool, on.close) {
  var step = 0
  live last = attempt.swaps.size + 1
  live caption = if @step == 0 {
    tell_borrowing(attempt)
  } else if @step < @last {
    tell_swap(attempt.swaps[@step - 1], has_weights)
  } else {
    tell_ending(attempt)
  }

  <dialog.Dialog class="trial" aria-label="Trying the swap" on.close={on.close()}>
    <div class="top">
      <h2>"Try the swap"</h2>
      <button class="ghost icon" aria-label="Close" on.click={on.close()}>
        <Icon name={icons.x}/>
      </button>
    </div>
    <Figure
      attempt={attempt}
      settled={min(@step, attempt.swaps.size)}
      stop={if @step == @last { attempt.stop } else { none }}
      has_weights={has_weights}
    />
    <div class="caption" role="status">
      <h3>{@caption.title}</h3>
      <p>{@caption.body}</p>
    </div>
    // These aren't `disabled` at the ends, which would drop the focus.
    <div class="bottom">
      <button aria-disabled={@step == 0} on.click={@step = max(@step - 1, 0)}>"Back"</button>
      <span class="note">"Step {@step + 1} of {@last + 1}"</span>
      <button
        class="primary"
        autofocus
        aria-disabled={@step == @last}
        on.click={@step = min(@step + 1, @last)}
      >
        "Next"
      </button>
    </div>
  </dialog.Dialog>
}

view Figure(attempt: Attempt, settled: Int, stop: Stop?, has_weights: Bool) {
  live picks = attempt.rule.picks(attempt.intervals)
  live answer = attempt.after(settled)
  live hours = last_end(attempt.intervals)

  <Timeline hours={@hours}>
    <Axis hours={@hours}/>
    <LaneFrame label="The rule takes" tone={:rule} total={score(@picks)}>
      for pick in in_time_order(@picks) {
        <Bar
          interval={pick}
          tone={:rule}
          has_weights={has_weights}
          class.clash={stop?.pick == pick}
        />
      }
    </LaneFrame>
    <LaneFrame label="The borrowed answer" tone={:yours} total={score(@answer)}>
      for piece in in_time_order(@answer) {
        <Bar
          interval={piece}
          tone={if @picks[..settled].has(piece) { :rule } else { :yours }}
          has_weights={has_weights}
          class.clash={stop?.in_the_way.has(piece) else false}
        />
      }
    </LaneFrame>
    <LaneFrame label="Swapped out" tone={:idle} total={none}>
      for piece in attempt.borrowed.filter(piece => not @answer.has(piece)) {
        <Bar interval={piece} tone={:idle} has_weights={has_weights}/>
      }
    </LaneFrame>
  </Timeline>
}

fn tell_borrowing(attempt: Attempt) -> Caption {
  is_own = attempt.rule.picks(attempt.intervals).all(pick => attempt.borrowed.has(pick))
  only = if is_own { "It's the rule's own, since there's no other. " } else { "" }
  Caption {
    title: "Borrow a best answer: {listed(attempt.borrowed)}.",
    body: "{only}We'll take the rule's picks in order, and try to fit each one in without losing anything.",
  }
}

fn tell_swap(swap: Swap, has_weights: Bool) -> Caption {
  (pick, piece) = (swap.pick.name(), swap.piece.name())
  if swap.pick == swap.piece {
    return Caption {
      title: "Keep {pick}.",
      body: "The rule takes {pick}, which is already in the answer.",
    }
  }

  weight = if has_weights { ", which weighs the same" } else { "" }
  total = if has_weights { " and a total of {score(swap.answer)}" } else { "" }
  Caption {
    title: "Swap {piece} for {pick}.",
    body: "The rule takes {pick}, which overlaps only {piece}{weight}. That's still {swap.answer.size.with_noun("interval", "intervals")}{total}, with no overlap.",
  }
}

fn tell_ending(attempt: Attempt) -> Caption {
  Stop { pick, in_the_way } = attempt.stop else return Caption {
    title: "The swaps reach the end.",
    body: "A best answer has become the rule's, so the rule holds on this board. But one board proves nothing about the others.",
  }

  reason = match in_the_way {
    [piece] => "{pick.name()} is lighter than {piece.name()}, the piece in its way, {pick.weight} to {piece.weight}."
    else =>
      "{pick.name()} overlaps {listed(in_the_way)}, so it can't be swapped for just one piece."
  }

  scored = attempt.rule.score(attempt.intervals)
  outcome = if accept(attempt.rule, attempt.intervals) is none {
    "The rule still holds on this board, with {scored}. A failed proof isn't a counterexample."
  } else {
    "The rule loses on this board, {scored} to {best_score(attempt.intervals)}."
  }

  Caption { title: "The swaps stop at {pick.name()}.", body: "{reason} {outcome}" }
}
