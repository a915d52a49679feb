import icons { Icon }
import ../core/board { Board }
import ../core/puzzle { Puzzle }
import ../work

pub view Toolbar(puzzle: Puzzle) {
  live board = work.board(puzzle)

  <div class="toolbar">
    <div>
      <button
        class="ghost small"
        disabled={not work.can_undo(puzzle)}
        on.click={work.undo_change(puzzle)}
      >
        <Icon name={icons.undo_2}/>"Undo"
      </button>
      <button
        class="ghost small"
        disabled={not work.can_redo(puzzle)}
        on.click={work.redo_change(puzzle)}
      >
        <Icon name={icons.redo_2}/>"Redo"
      </button>
      <button
        class="ghost small"
        disabled={@board == work.starter(puzzle)}
        on.click={work.set_board(puzzle, work.starter(puzzle), :page)}
      >
        <Icon name={icons.rotate_ccw}/>"Reset"
      </button>
      <button
        class="ghost small"
        disabled={@board.intervals.is_empty()}
        on.click={work.set_board(puzzle, Board([]), :page)}
      >
        <Icon name={icons.eraser}/>"Clear"
      </button>
    </div>
    <p class="note wide-only">
      <kbd>"←"</kbd> " "
      <kbd>"→"</kbd>
      " move an interval, and with "
      <kbd>"Shift"</kbd>
      " stretch it"
    </p>
  </div>
}
