// The reader's work, and every change that the page can make to it.
import storage
import extra/undo { History }
import ./core/board { Board }
import ./core/counterexample { Counterexample }
import ./core/exercise { Exercise }
import ./core/greedy { Rule }
import ./core/interval { Id }
import ./core/notebook { Author, Notebook, Version }
import ./core/own_rule { Goal, OwnRule }
import ./core/puzzle { Puzzle }
import ./core/workshop { Keeping, Workshop }

var histories = Puzzle.all.map(_ => History<Version>.new())
var own_histories = Goal.all.map(_ => History<Board>.new())

// What an exercise's Undo and Redo write over.
data Footing { board: Board, found: Counterexample? }

// Each is as this tab last left it.
var footings = Map<Exercise, Footing>()

live notebook = storage.slot("greedy-notebook", Notebook(), on.outside_change: forget_overtaken())

// This has a slot to itself, so that a tab with an older version of the page can't save over it.
live workshop = storage.slot("greedy-workshop", Workshop(), on.outside_change: forget_overtaken())

pub live answer = @notebook.value.answer()

pub fn set_picks(ids: [Id]) { @notebook.change(it => it.picks = ids) }

pub fn own_rule(goal: Goal) -> OwnRule { @workshop.value.rule(goal) }

pub fn set_rule(own: OwnRule) { @workshop.change(it => it.set_rule(own)) }

pub live kept_rules = @workshop.value.kept_rules()

pub fn own_counterexample(own: OwnRule) -> Counterexample? { @workshop.value.counterexample(own) }

pub fn keep(goal: Goal) -> Keeping { @workshop.change(it => it.keep(goal)) }

pub fn remove_entry(own: OwnRule) { @workshop.change(it => it.remove(own)) }

pub fn rule(exercise: Exercise) -> Rule {
  match exercise {
    :given(puzzle) => puzzle.rule
    :own(goal) => own_rule(goal).rule
  }
}

pub fn board(exercise: Exercise) -> Board {
  match exercise {
    :given(puzzle) => @notebook.value.board(puzzle)
    :own(goal) => @workshop.value.board(goal)
  }
}

pub fn starter(exercise: Exercise) -> Board {
  match exercise {
    :given(puzzle) => @notebook.value.starter(puzzle)
    :own(goal) => goal.starter()
  }
}

pub fn counterexample(puzzle: Puzzle) -> Counterexample? { @notebook.value.counterexample(puzzle) }

pub fn set_board(exercise: Exercise, next: Board, author: Author) {
  catch_up()
  if next == board(exercise) { return }
  match exercise {
    :given(puzzle) => {
      @histories[Int(puzzle)].record(@notebook.value.version(puzzle))
      @notebook.change(it => it.write(puzzle, next, author: author))
    }
    :own(goal) => {
      @own_histories[Int(goal)].record(board(exercise))
      @workshop.change(it => it.set_board(goal, next))
    }
  }

  @footings[exercise] = footing(exercise)
}

pub fn can_undo(exercise: Exercise) -> Bool {
  match exercise {
    :given(puzzle) => @histories[Int(puzzle)].can_undo()
    :own(goal) => @own_histories[Int(goal)].can_undo()
  }
}

pub fn can_redo(exercise: Exercise) -> Bool {
  match exercise {
    :given(puzzle) => @histories[Int(puzzle)].can_redo()
    :own(goal) => @own_histories[Int(goal)].can_redo()
  }
}

pub fn undo_change(exercise: Exercise) { retrace(exercise, :back) }
pub fn redo_change(exercise: Exercise) { retrace(exercise, :forward) }

type Direction = back | forward

fn retrace(exercise: Exercise, direction: Direction) {
  catch_up()
  match exercise {
    :given(puzzle) => {
      var version = @notebook.value.version(puzzle)
      if step(edit @histories[Int(puzzle)], edit version, direction) {
        @notebook.change(it => it.restore(puzzle, version))
      }
    }
    :own(goal) => {
      var version = board(exercise)
      if step(edit @own_histories[Int(goal)], edit version, direction) {
        @workshop.change(it => it.set_board(goal, version))
      }
    }
  }

  @footings[exercise] = footing(exercise)
}

fn step<T>(edit history: History<T>, edit version: T, direction: Direction) -> Bool {
  match direction {
    :back => history.undo(edit version)
    :forward => history.redo(edit version)
  }
}

fn footing(exercise: Exercise) -> Footing {
  Footing {
    board: board(exercise),
    found: if exercise is :given(puzzle) { counterexample(puzzle) } else { none },
  }
}

// A history goes once another tab has changed its footing, so that Undo can't erase that work.
fn forget_overtaken() {
  for exercise, left in @footings {
    if footing(exercise) == left { continue }
    match exercise {
      :given(puzzle) => @histories[Int(puzzle)].clear()
      :own(goal) => @own_histories[Int(goal)].clear()
    }
  }
}

// Word of another tab's save can come late.
fn catch_up() {
  @notebook.read_again()
  @workshop.read_again()
}
