import icons { Icon }
import ../core/counterexample { accept }
import ../core/exercise { Exercise }
import ../core/greedy { Rule }
import ../core/interval { Interval }
import ../core/optimum { best_score }
import ../core/trim { Trimming, trim }
import ../work
import ./trimmer { Trimmer }
import ./words

// `children` has any more buttons for a counterexample, and `moral` ends its trimming. on.next
// hears "Carry on".
pub view Verdict(exercise: Exercise, intervals: [Interval], moral: Str, children: view(), on.next) {
  var trimming: Trimming? = none
  live rule = work.rule(exercise)
  live found = accept(@rule, intervals)
  live is_broken = @found is not none
  live scored = @rule.score(intervals)

  fn carry_on() {
    @trimming = none
    on.next()
  }

  <div class="verdict" class.broken={@is_broken}>
    <div role="status">
      if @is_broken {
        <strong class="stamp">"Counterexample!"</strong>
        <p>"The rule scores {@scored}, but {best_score(intervals)} is possible."</p>
      } else if intervals.is_empty() {
        <strong>"An empty hall"</strong>
        <p>"Drag along a row to draw an interval."</p>
      } else {
        <strong>"The rule holds here"</strong>
        <p>"It scores {@scored}, and nothing scores more. Make it fall short."</p>
      }
    </div>
    if @found is some(found) {
      <button class="primary" on.click={@trimming = trim(found)}>
        <Icon name={icons.scissors}/>"Trim it to its essentials"
      </button>
      children()
    }
  </div>
  if @trimming is some(trimming) {
    <Trimmer
      exercise={exercise}
      trimming={trimming}
      moral={moral}
      on.close={@trimming = none}
      on.next={carry_on()}
    />
  }
}

pub view Turns(rule: Rule, intervals: [Interval], has_weights: Bool) {
  <details class="turns" open>
    <summary>"How the rule plays"</summary>
    <ol>
      for at, turn in rule.turns(intervals) key at { <li>{words.tell_turn(rule, turn)}</li> }
    </ol>
    <p class="note">"Intervals may touch. {words.tell_tie_rule(has_weights)}"</p>
  </details>
}
