// The bench for a rule that the reader builds.
import icons { Icon }
import widgets/toasts
import ../core/exercise { Exercise }
import ../core/own_rule { Goal, OwnRule }
import ../core/ruling { Ruling, ruling_on }
import ../core/stress { round_size }
import ../core/workshop { max_entries }
import ../work
import ./builder { Builder }
import ./coach
import ./hints { Remark }
import ./judge { Judge }
import ./swapping { TryTheSwap }
import ./travel { go_to }
import ./verdict { Verdict }
import ./workbench { Bench, Workbench }

pub view OwnBench(id: HtmlName, label: Str) {
  var open = Goal.count
  live exercise = Exercise.own(@open)
  live own = work.own_rule(@open)

  <Workbench id={id} label={label} items={Goal.all} open={edit @open} exercise={@exercise}>
    view tab(goal) { "{goal.title}" }
    <Bench key={@open} exercise={@exercise}>
      view above() { <Builder own={@own} on.change={work.set_rule(value)}/> }
      view commentary(intervals) {
        // "Carry on" leads nowhere, since the rule can still be kept, tested and put to the coach.
        <Verdict exercise={@exercise} intervals={intervals} moral={coach.moral_for_any_rule}>
          <button on.click={keep(@open)}>
            <Icon name={icons.notebook_pen}/>"Keep it in my notebook"
          </button>
        </Verdict>
        <Questions key={@own} own={@own}/>
      }
    </Bench>
    <Judge
      key={@own}
      exercises={[@exercise]}
      label="Run {round_size} random tests on this rule"
      layout={:full_width}
      on.open={go_to(id)}
    />
  </Workbench>
}

fn keep(goal: Goal) {
  match work.keep(goal) {
    :added => toasts.show("It's in your notebook, below.", kind: :success)
    :replaced => toasts.show("It has replaced this rule's entry in your notebook.", kind: :success)
    :no_room => toasts.show(
      "Your notebook only has room for {max_entries} rules of your own. Remove one to keep this.",
      kind: :warning,
      duration: 10s,
    )
    :no_counterexample => toasts.show("Finish your drag first.", kind: :warning)
  }
}

// The swaps and the coach's answer are for the rule that was asked about, so this needs that as its
// key.
view Questions(own: OwnRule) {
  var ruling: Ruling? = none
  live saved = work.board(:own(own.goal))

  fn ask() {
    @ruling = ruling_on(own)
    if @ruling is some(:wrong(board)) { work.set_board(:own(own.goal), board, :page) }
  }

  <div class="hints">
    <div class="row">
      <TryTheSwap rule={own.rule} intervals={@saved.intervals} has_weights={own.goal.has_weights}/>
      <button class="small" on.click={ask()}><Icon name={icons.lightbulb}/>"Is it right?"</button>
    </div>
    <div aria-live="polite">
      match @ruling {
        some(:right) => <Remark>{coach.approval(own.rule)}</Remark>
        some(:wrong(board)) if board == @saved => <Remark>
          "No. The board now has a sure loss: the rule falls short however its ties are settled."
        </Remark>
        some(:wrong(_)) => <Remark>"No. Ask again, and I'll put a sure loss on the board."</Remark>
        none => {}
      }
    </div>
  </div>
}
