import icons { Icon }
import widgets/toasts
import ../core/counterexample { accept }
import ../core/exercise { Exercise }
import ../core/greedy { Rule }
import ../core/interval { Interval }
import ../core/optimum { best_score }
import ../core/own_rule { Goal }
import ../core/trim { Trimming, trim }
import ../core/workshop { max_entries }
import ../work
import ./trimmer { Trimmer }
import ./words

pub view Verdict(exercise: Exercise, rule: Rule, intervals: [Interval], on.next) {
  var trimming: Trimming? = none
  live found = accept(rule, intervals)
  live is_broken = @found is not none
  live scored = rule.score(intervals)

  fn carry_on() {
    @trimming = none
    on.next()
  }

  <div class="verdict" class.broken={@is_broken}>
    <div role="status">
      if @is_broken {
        <strong class="stamp">"Counterexample!"</strong>
        <p>"The rule scores {@scored}, but {best_score(intervals)} is possible."</p>
      } else if intervals.is_empty() {
        <strong>"An empty hall"</strong>
        <p>"Drag along a row to draw an interval."</p>
      } else {
        <strong>"The rule holds here"</strong>
        <p>"It scores {@scored}, and nothing scores more. Make it fall short."</p>
      }
    </div>
    if @found is some(found) {
      <button class="primary" on.click={@trimming = trim(found)}>
        <Icon name={icons.scissors}/>"Trim it to its essentials"
      </button>
      if exercise is :own(goal) {
        <button on.click={keep(goal)}>
          <Icon name={icons.notebook_pen}/>"Keep it in my notebook"
        </button>
      }
    }
  </div>
  if @trimming is some(trimming) {
    <Trimmer
      exercise={exercise}
      trimming={trimming}
      on.close={@trimming = none}
      on.next={carry_on()}
    />
  }
}

fn keep(goal: Goal) {
  match work.keep(goal) {
    :added => toasts.show("It's in your notebook, below.", kind: :success)
    :replaced => toasts.show("It has replaced this rule's entry in your notebook.", kind: :success)
    :no_room => toasts.show(
      "Your notebook only has room for {max_entries} rules of your own. Remove one to keep this.",
      kind: :warning,
      duration: 10s,
    )
    :no_counterexample => toasts.show("Finish your drag first.", kind: :warning)
  }
}

pub view Turns(rule: Rule, intervals: [Interval], has_weights: Bool) {
  <details class="turns" open>
    <summary>"How the rule plays"</summary>
    <ol>
      for at, turn in rule.turns(intervals) key at { <li>{words.tell_turn(rule, turn)}</li> }
    </ol>
    <p class="note">"Intervals may touch. {words.tell_tie_rule(has_weights)}"</p>
  </details>
}
