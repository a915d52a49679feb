// The page in two browser tabs, which share their saved work but not their Undo.
import json
import random { Rng }
import test_tabs { BrowserTab, css, open_tab }
import ./core/board { Board }
import ./core/exercise { Exercise }
import ./core/greedy { Rule }
import ./core/interval { lettered }
import ./core/own_rule { OwnRule }
import ./core/preference { Preference }
import ./core/samples { crowded_board, losing_board }
import ./views/reader {
  add_preference, bench_of, button, hours, labeled, open_rule, own_board, own_preferences, pick,
  picked, piece, saved_in, take_every_hint,
}

with test_tabs

// What one tab does never erases the other's work.

test "the coach's board leaves a counterexample that was found in another tab" {
  (one, other) = (open_tab("/"), open_tab("/"))
  take_every_hint(other)
  for _ in 0..14 { one.press_in(piece("E"), "left") }
  for _ in 0..3 { one.press("shift+right") }
  other.click(button("shortcuts", "Show me one"))
  for tab in [one, other] {
    expect hours(tab, "B") == "B, 0 to 9" and tab.texts(css(".exhibit .kept")) == ["E", "A", "C"]
  }
}

test "Undo can't erase what another tab has done" {
  (one, other) = (open_tab("/"), open_tab("/"))
  one.press_in(piece("A"), "left")
  other.press_in(piece("B"), "right")
  expect hours(one, "B") == "B, 4 to 13" and hours(other, "A") == "A, 0 to 3"
  expect one.is_disabled(button("shortcuts", "Undo"))
}

test "Undo can't erase what another tab has done to a board of your own" {
  (one, other) = (open_tab("/"), open_tab("/"))
  one.press_in(piece("A", "own"), "right")
  expect one.is_enabled(button("own", "Undo"))
  other.press_in(piece("B", "own"), "right")
  expect hours(one, "B", "own") == "B, 6 to 10" and hours(other, "A", "own") == "A, 1 to 8"
  expect one.is_disabled(button("own", "Undo"))
}

test "Undo can't erase a save that its tab hasn't heard of yet" {
  (bench, key) = each(("shortcuts", "greedy-notebook"), ("own", "greedy-workshop"))
  tab = open_tab("/")
  tab.click(button(bench, "Clear"))
  var saved = saved_in(tab)
  saved.notebook.write(:earliest_start, Board(lettered([(5, 6)])))
  saved.workshop.set_board(:count, Board(lettered([(5, 6)])))
  text = if bench == "own" { json.encode(saved.workshop) } else { json.encode(saved.notebook) }
  tab.store(:local, key, text, is_heard: false)

  // An edit that's made meanwhile is undone to the other tab's board, and no further.
  if each(false, true) { tab.click(labeled(bench, "Add B")) }
  tab.click(button(bench, "Undo"))
  expect hours(tab, "A", bench) == "A, 5 to 6" and tab.is_disabled(button(bench, "Undo"))
}

test "Undo keeps another tab's picks, and Redo brings back one whose interval it took away" {
  set_time_limit(120s)
  (one, other) = (open_tab("/"), open_tab("/"))
  open_rule(one, "Earliest finish first")
  one.click(labeled("shortcuts", "Add K"))
  one.click(labeled("shortcuts", "Remove J"))
  pick(other, "AK")
  one.click(button("shortcuts", "Undo"))
  expect picked(other) == "AK"
  one.click(button("shortcuts", "Undo"))
  expect picked(other) == "A"
  one.click(button("shortcuts", "Redo"))
  expect picked(other) == "AK"
}

// A save only takes away Undo for the work that it changed.

test "a pick in another tab leaves Undo for a board that was cleared" {
  set_time_limit(120s)
  (one, other) = (open_tab("/"), open_tab("/"))
  one.press_in(piece("A"), "right")
  one.click(button("shortcuts", "Clear"))
  pick(other, "A")
  expect one.is_enabled(button("shortcuts", "Undo"))
  one.click(button("shortcuts", "Undo"))
  expect one.count(css("#shortcuts .piece")) == 6 and hours(one, "A") == "A, 2 to 5"
  one.click(button("shortcuts", "Undo"))
  expect hours(one, "A") == "A, 1 to 4" and picked(one) == "A" and picked(other) == "A"
}

test "another tab's edit takes away Undo for that board alone" {
  set_time_limit(120s)
  (one, other) = (open_tab("/"), open_tab("/"))
  one.press_in(piece("A"), "right")
  open_rule(one, "Shortest first")
  one.click(button("shortcuts", "Clear"))
  other.press_in(piece("A"), "right")
  open_rule(one, "Earliest start first")
  expect hours(one, "A") == "A, 3 to 6" and one.is_disabled(button("shortcuts", "Undo"))
  open_rule(one, "Shortest first")
  expect one.is_enabled(button("shortcuts", "Undo"))
  one.click(button("shortcuts", "Undo"))
  expect one.count(css("#shortcuts .piece")) == 6 and hours(one, "A") == "A, 0 to 6"
  open_rule(one, "Earliest start first")
  expect hours(one, "A") == "A, 3 to 6" and hours(other, "A") == "A, 3 to 6"
}

test "changing a rule of your own in another tab leaves Undo for its board" {
  set_time_limit(120s)
  (one, other) = (open_tab("/"), open_tab("/"))
  one.click(button("own", "Clear"))
  add_preference(other, "earliest finish")
  expect one.is_enabled(button("own", "Undo"))
  one.click(button("own", "Undo"))
  expect own_board(one) == ["A, 0 to 7", "B, 5 to 9", "C, 9 to 15", "D, 13 to 17", "E, 18 to 23"]
  expect own_preferences(one) == ["longest", "earliest_finish"]
}

// Saves one of the things that another tab could, about this exercise.
fn save_elsewhere(edit rng: Rng, tab: BrowserTab, exercise: Exercise) {
  var saved = saved_in(tab)
  drawn = Board(crowded_board(edit rng, exercise.has_weights()))
  match (exercise, rng.below(4)) {
    (:given(puzzle), 0) => saved.notebook.write(puzzle, drawn)

    // A tab that was asleep hears of several saves at once, and the board may be back as it was.
    (:given(puzzle), 1) if puzzle.can_be_broken() => {
      before = saved.board_of(exercise)
      saved.notebook.write(puzzle, Board(losing_board(edit rng, puzzle)))
      saved.notebook.write(puzzle, before, author: :page)
    }
    (:given(_), _) => saved.notebook.picks = [rng.below(8)]
    (:own(goal), 0) => saved.workshop.set_board(goal, drawn)
    (:own(goal), 1) =>
      saved.workshop.set_rule(OwnRule { goal, rule: Rule(Preference.all[rng.below(8)]) })
    (:own(goal), _) => if saved.workshop.keep(goal) is :replaced {
      saved.workshop.remove(saved.workshop.rule(goal))
    }
  }

  tab.store(:local, "greedy-notebook", json.encode(saved.notebook))
  tab.store(:local, "greedy-workshop", json.encode(saved.workshop))
}

// The boards that Undo and Redo should lead to, with the nearest last.
data Trail { back: List<Board> = [], forward: List<Board> = [] }

test "whatever another tab saves, each board has just the Undo and Redo that it should" {
  set_time_limit(120s)
  var rng = random.new(each(0..3))
  exercises: List<Exercise> = [
    :given(:shortest), :given(:earliest_finish), :given(:weighted_finish), :own(:count),
    :own(:weight),
  ]
  tab = open_tab("/")
  var trails = exercises.map(_ => Trail {}), spared = 0, emptied = 0
  for _ in 0..60 {
    at = rng.below(exercises.size)
    (bench, title) = match exercises[at] {
      :given(puzzle) => (bench_of(puzzle), puzzle.title)
      :own(goal) => ("own", goal.title)
    }

    open_rule(tab, title)
    expect tab.is_disabled(button(bench, "Undo")) == trails[at].back.is_empty()
    expect tab.is_disabled(button(bench, "Redo")) == trails[at].forward.is_empty()
    before = saved_in(tab)
    shown = before.board_of(exercises[at])
    edit trail = trails[at]
    if rng.below(2) == 0 and trail.forward.pop() is some(next) {
      tab.click(button(bench, "Redo"))
      expect saved_in(tab).board_of(exercises[at]) == next
      trail.back.push(shown)
    } else if rng.below(2) == 0 and trail.back.pop() is some(last) {
      tab.click(button(bench, "Undo"))
      expect saved_in(tab).board_of(exercises[at]) == last
      trail.forward.push(shown)
    } else {
      tab.click(labeled(bench, if shown.get(0) is none { "Add A" } else { "Remove A" }))
      trail = Trail { back: trail.back + [shown] }
    }

    ours = saved_in(tab)
    save_elsewhere(edit rng, tab, exercises[rng.below(exercises.size)])
    theirs = saved_in(tab)
    for other, exercise in exercises {
      if trails[other] == Trail {} { continue }
      if theirs.board_of(exercise) == ours.board_of(exercise)
          and theirs.find_of(exercise) == ours.find_of(exercise) {
        spared += 1
      } else {
        trails[other] = Trail {}
        emptied += 1
      }
    }
  }

  expect spared >= 50 and emptied >= 5
}
