// The reader's work, and every change that the page can make to it.
import storage
import extra/undo { History }
import ./core/board { Board }
import ./core/counterexample { Counterexample }
import ./core/exercise { Exercise }
import ./core/greedy { Rule }
import ./core/interval { Id }
import ./core/notebook { Author, Notebook }
import ./core/own_rule { Goal, OwnRule }
import ./core/puzzle { Puzzle }
import ./core/version { Version }
import ./core/workshop { Keeping, Workshop }

// An exercise's Undo and Redo. They only hold while its saved work is still `latest`, which is how
// this browser tab last left it.
data UndoLog { history: History<Version>, latest: Version }

var undo_logs = Map<Exercise, UndoLog>()

live notebook = storage.slot("greedy-notebook", Notebook(), on.outside_change: forget_overtaken())

// This has a slot to itself, so that a tab with an older version of the page can't save over it.
live workshop = storage.slot("greedy-workshop", Workshop(), on.outside_change: forget_overtaken())

pub live answer = @notebook.value.answer()

pub fn set_picks(ids: [Id]) { @notebook.change(it => it.picks = ids) }

pub fn own_rule(goal: Goal) -> OwnRule { @workshop.value.rule(goal) }

pub fn set_rule(own: OwnRule) { @workshop.change(it => it.set_rule(own)) }

pub live kept_rules = @workshop.value.kept_rules()

pub fn own_counterexample(own: OwnRule) -> Counterexample? { @workshop.value.counterexample(own) }

pub fn keep(goal: Goal) -> Keeping { @workshop.change(it => it.keep(goal)) }

pub fn remove_entry(own: OwnRule) { @workshop.change(it => it.remove(own)) }

pub fn rule(exercise: Exercise) -> Rule {
  match exercise {
    :given(puzzle) => puzzle.rule
    :own(goal) => own_rule(goal).rule
  }
}

pub fn board(exercise: Exercise) -> Board {
  match exercise {
    :given(puzzle) => @notebook.value.board(puzzle)
    :own(goal) => @workshop.value.board(goal)
  }
}

pub fn starter(exercise: Exercise) -> Board {
  match exercise {
    :given(puzzle) => @notebook.value.starter(puzzle)
    :own(goal) => goal.starter()
  }
}

pub fn counterexample(puzzle: Puzzle) -> Counterexample? { @notebook.value.counterexample(puzzle) }

fn version(exercise: Exercise) -> Version {
  match exercise {
    :given(puzzle) => @notebook.value.version(puzzle)
    :own(_) => Version { board: board(exercise) }
  }
}

fn write(exercise: Exercise, next: Board, author: Author) {
  match exercise {
    :given(puzzle) => @notebook.change(it => it.write(puzzle, next, author: author))
    :own(goal) => @workshop.change(it => it.set_board(goal, next))
  }
}

fn restore(exercise: Exercise, wanted: Version) {
  match exercise {
    :given(puzzle) => @notebook.change(it => it.restore(puzzle, wanted))
    :own(goal) => @workshop.change(it => it.set_board(goal, wanted.board))
  }
}

// Changes the board, as one step to undo.
pub fn set_board(exercise: Exercise, next: Board, author: Author) {
  catch_up()
  if next == board(exercise) { return }
  before = version(exercise)
  edit log = @undo_logs.get_or_insert(exercise, UndoLog { history: History.new(), latest: before })
  log.history.record(before)
  write(exercise, next, author)
  note_latest(exercise)
}

pub fn can_undo(exercise: Exercise) -> Bool {
  @undo_logs.get(exercise)?.history.can_undo() else false
}

pub fn can_redo(exercise: Exercise) -> Bool {
  @undo_logs.get(exercise)?.history.can_redo() else false
}

pub fn undo_change(exercise: Exercise) { retrace(exercise, :back) }
pub fn redo_change(exercise: Exercise) { retrace(exercise, :forward) }

type Direction = back | forward

fn retrace(exercise: Exercise, direction: Direction) {
  catch_up()
  var wanted = version(exercise)
  edit log = @undo_logs.get(exercise) else return
  has_moved = match direction {
    :back => log.history.undo(edit wanted)
    :forward => log.history.redo(edit wanted)
  }

  if not has_moved { return }
  restore(exercise, wanted)
  note_latest(exercise)
}

fn note_latest(exercise: Exercise) {
  latest = version(exercise)
  if edit @undo_logs.get(exercise) is some(log) { log.latest = latest }
}

// Word of another tab's save can come late, so every step begins here. A slot that finds such a
// save runs `forget_overtaken` at once, which empties an overtaken history before the step can use
// it.
fn catch_up() {
  @notebook.read_again()
  @workshop.read_again()
}

// A log goes once another tab has changed its exercise, so that Undo can't erase that work.
fn forget_overtaken() {
  @undo_logs.retain((exercise, log) => log.latest.has_same_work(version(exercise)))
}
