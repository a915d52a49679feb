import icons { Icon }
import ../core/board { Board }
import ../core/exercise { Exercise }
import ../work

pub view Toolbar(exercise: Exercise) {
  live board = work.board(exercise)

  <div class="toolbar">
    <div>
      <button
        class="ghost small"
        disabled={not work.can_undo(exercise)}
        on.click={work.undo_change(exercise)}
      >
        <Icon name={icons.undo_2}/>"Undo"
      </button>
      <button
        class="ghost small"
        disabled={not work.can_redo(exercise)}
        on.click={work.redo_change(exercise)}
      >
        <Icon name={icons.redo_2}/>"Redo"
      </button>
      <button
        class="ghost small"
        disabled={@board == work.starter(exercise)}
        on.click={work.set_board(exercise, work.starter(exercise), :page)}
      >
        <Icon name={icons.rotate_ccw}/>"Reset"
      </button>
      <button
        class="ghost small"
        disabled={@board.intervals.is_empty()}
        on.click={work.set_board(exercise, Board([]), :page)}
      >
        <Icon name={icons.eraser}/>"Clear"
      </button>
    </div>
    <p class="note wide-only">
      <kbd>"←"</kbd> " "
      <kbd>"→"</kbd>
      " move an interval, and with "
      <kbd>"Shift"</kbd>
      " stretch it"
    </p>
  </div>
}
