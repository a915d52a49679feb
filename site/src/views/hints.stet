import icons { Icon }
import ../core/puzzle { Puzzle }
import ../work
import ./coach

pub view Hints(puzzle: Puzzle, on.next) {
  var given = 0
  live hints = coach.hints(puzzle)

  // One button asks for more and more help, so that it keeps the focus.
  live request = if @given == 0 {
    "Ask the coach"
  } else if @given < @hints.size {
    "Another hint"
  } else if puzzle.can_be_broken() {
    "Show me one"
  } else {
    "I can't break it"
  }

  fn ask() {
    if @given < @hints.size {
      @given += 1
    } else if puzzle.solution() is some(board) {
      work.set_board(:given(puzzle), board, :page)
    } else {
      on.next()
    }
  }

  <div class="hints">
    <button class="small" on.click={ask()}><Icon name={icons.lightbulb}/>{@request}</button>
    <div aria-live="polite">
      for hint in @hints[..@given] { <Remark>{hint}</Remark> }
    </div>
  </div>
}

// Something that the coach writes below the button that asked for it.
pub view Remark(children: view()) { <p class="handwriting">children()</p> }
