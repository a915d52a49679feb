import icons { Icon }
import ../core/own_rule { OwnRule }
import ../core/puzzle { Puzzle }
import ../core/ruling { Ruling, ruling_on }
import ../work
import ./coach

pub view Hints(puzzle: Puzzle, on.next) {
  var given = 0
  live hints = coach.hints(puzzle)

  // One button asks for more and more help, so that it keeps the focus.
  live request = if @given == 0 {
    "Ask the coach"
  } else if @given < @hints.size {
    "Another hint"
  } else if puzzle.can_be_broken() {
    "Show me one"
  } else {
    "I can't break it"
  }

  fn ask() {
    if @given < @hints.size {
      @given += 1
    } else if puzzle.solution() is some(board) {
      work.set_board(:given(puzzle), board, :page)
    } else {
      on.next()
    }
  }

  <div class="hints">
    <button class="small" on.click={ask()}><Icon name={icons.lightbulb}/>{@request}</button>
    <div aria-live="polite">
      for hint in @hints[..@given] { <p class="handwriting">{hint}</p> }
    </div>
  </div>
}

// "Is it right?" The answer is for the rule that was asked about, so this needs that as its key.
pub view Question(own: OwnRule, children: view()) {
  var ruling: Ruling? = none

  fn ask() {
    @ruling = ruling_on(own)
    if @ruling is some(:wrong(board)) { work.set_board(:own(own.goal), board, :page) }
  }

  <div class="hints">
    <div class="row">
      children()
      <button class="small" on.click={ask()}><Icon name={icons.lightbulb}/>"Is it right?"</button>
    </div>
    <div aria-live="polite">
      match @ruling {
        some(:right) => <p class="handwriting">{coach.approval(own.rule)}</p>
        some(:wrong(board)) if board == work.board(:own(own.goal)) => <p class="handwriting">
          "No. The board now has a sure loss: the rule falls short however its ties are settled."
        </p>
        some(:wrong(_)) => <p class="handwriting">
          "No. Ask again, and I'll put a sure loss on the board."
        </p>
        none => {}
      }
    </div>
  </div>
}
