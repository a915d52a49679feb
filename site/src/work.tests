import json
import random { Rng }
import test_tabs { BrowserTab, css, open_blank_tab, open_tab, wait }
import ./core/interval { lettered }
import ./core/preference { Preference }
import ./core/samples { crowded_board, losing_board }
import ./views/reader {
  add_preference, bench_of, break_earliest_start, button, copied_test, hours, labeled, open_rule,
  own_board, own_preferences, pick, picked, piece, pull, resume, show_me_one, take_every_hint,
}

with test_tabs

const standing = "#shortcuts [aria-selected=true] small"

test "a board and its counterexample outlast a reload" {
  tab = open_tab("/")
  expect tab.texts(css(standing)) == ["Still standing"]
  break_earliest_start(tab)
  tab.reload()
  expect hours(tab, "B") == "B, 0 to 9"
  tab.click(button("shortcuts", "Reset"))
  expect tab.texts(css(standing)) == ["Broken"]
}

test "a counterexample that a drag only passes through isn't kept" {
  tab = open_tab("/")
  pull(tab, "B", 8.0, 5.0)
  tab.press("escape")
  tab.pointer_up()
  expect tab.texts(css(standing)) == ["Still standing"]
}

test "Undo brings back the picks that went with the board" {
  tab = open_tab("/")
  pick(tab, "ADGJ")
  open_rule(tab, "Earliest finish first")
  tab.click(button("shortcuts", "Clear"))
  expect picked(tab) == ""
  tab.click(button("shortcuts", "Undo"))
  expect picked(tab) == "ADGJ"
}

test "the coach's board leaves the reader's counterexample, and Undo takes back an edit that doesn't" {
  tab = open_tab("/")
  for _ in 0..14 { tab.press_in(piece("E"), "left") }
  for _ in 0..3 { tab.press("shift+right") }
  expect tab.texts(css(".exhibit .kept")) == ["E", "A", "C"]
  tab.click(button("shortcuts", "Reset"))
  show_me_one(tab)
  expect hours(tab, "B") == "B, 0 to 9" and tab.texts(css(".exhibit .kept")) == ["E", "A", "C"]

  // A key that can't move anything isn't an edit.
  tab.press_in(piece("B"), "left")
  expect tab.texts(css(".exhibit .kept")) == ["E", "A", "C"]
  tab.press_in(piece("F"), "right")
  expect tab.texts(css(".exhibit .kept")) == ["B", "A", "C"]
  tab.click(button("shortcuts", "Undo"))
  expect tab.texts(css(".exhibit .kept")) == ["E", "A", "C"]
}

// What an earlier version of the page saved for a counterexample to shortest first.
const saved_find = `[["shortest",[{"id":0,"start":0,"end":3,"weight":1},{"id":1,"start":2,"end":4,"weight":1},{"id":2,"start":3,"end":5,"weight":1}]]]`
const shortest = "Shortest first"
const own_test = "3\n0 3\n2 4\n3 5\n"

fn resume_own_find() -> BrowserTab {
  tab = open_blank_tab()
  tab.store(
    :local,
    "greedy-notebook",
    `{"boards":` + saved_find + `,"finds":` + saved_find + `,"picks":[]}`,
  )
  tab.visit("/")
  open_rule(tab, "Shortest first")
  tab
}

test "only an edit by hand replaces a counterexample, through Undo, Redo and a reload" {
  set_time_limit(120s)
  tab = resume_own_find()
  show_me_one(tab)
  expect tab.count(css("#shortcuts .piece")) == 6 and copied_test(tab, shortest) == own_test
  tab.click(button("shortcuts", "Undo"))
  expect tab.count(css("#shortcuts .piece")) == 3 and copied_test(tab, shortest) == own_test
  tab.click(button("shortcuts", "Redo"))
  expect tab.count(css("#shortcuts .piece")) == 6 and copied_test(tab, shortest) == own_test
  tab.click("Trim it to its essentials")
  tab.click("Put it on my board")
  expect copied_test(tab, shortest) == own_test
  tab.reload()
  open_rule(tab, "Shortest first")
  expect ["A", "B", "C"].map(name => hours(tab, name)) == ["A, 0 to 3", "B, 2 to 4", "C, 3 to 6"]
  expect copied_test(tab, shortest) == own_test and tab.has_text(css(".kind"), "loses by a tie")

  tab.press_in(piece("C"), "shift+right")
  expect copied_test(tab, shortest) == "3\n0 3\n2 4\n3 6\n"
    and tab.has_text(css(".kind"), "a sure loss")
}

test "work from before there were rules of your own is left as it was by keeping one" {
  tab = resume_own_find()
  earlier = tab.stored(:local, "greedy-notebook")
  tab.type("First preference", "shortest")
  tab.click("Is it right?")
  tab.click("Keep it in my notebook")
  tab.reload()
  expect tab.stored(:local, "greedy-notebook") == earlier and copied_test(tab, shortest) == own_test
  expect tab.has_text(css(".tally-line"), "You've broken 1 of the 6")
    and tab.count(css(".entry")) == 1
}

test "a failing board is judged, but leaves the reader's counterexample" {
  tab = resume_own_find()
  kept = belongings(tab).finds
  tab.click("Run 500 random tests")
  wait(2s)
  tab.click(css(".tally[aria-label='Shortest first'] button"))
  expect tab.count(css("#shortcuts .piece")) == 12 and tab.is_visible("Counterexample!")
  expect belongings(tab).finds == kept and copied_test(tab, shortest) == own_test
}

test "the coach's board leaves a counterexample that was found in another tab" {
  (one, other) = (open_tab("/"), open_tab("/"))
  take_every_hint(other)
  for _ in 0..14 { one.press_in(piece("E"), "left") }
  for _ in 0..3 { one.press("shift+right") }
  other.click(button("shortcuts", "Show me one"))
  for tab in [one, other] {
    expect hours(tab, "B") == "B, 0 to 9" and tab.texts(css(".exhibit .kept")) == ["E", "A", "C"]
  }
}

test "Undo leaves alone the picks that were made since, and a rule that has fallen" {
  tab = open_tab("/")
  pick(tab, "ADGJ")
  break_earliest_start(tab)
  open_rule(tab, "Earliest finish first")
  tab.click(labeled("shortcuts", "Remove J"))
  pick(tab, "H")
  tab.click(button("shortcuts", "Undo"))
  expect picked(tab) == "ADH"

  tab.click(button("shortcuts", "Clear"))
  open_rule(tab, "Earliest start first")
  tab.click(button("shortcuts", "Undo"))
  expect hours(tab, "B") == "B, 1 to 10" and tab.texts(css(standing)) == ["Broken"]

  // Another puzzle's Undo hasn't brought back letters for a new interval to inherit.
  open_rule(tab, "Earliest finish first")
  tab.click(labeled("shortcuts", "Add A"))
  expect picked(tab) == ""
}

// Everything that a reader has made, as a reload would find it.
data Belongings { boards: List<Board>, finds: List<Counterexample?>, picks: Text }

fn belongings(tab: BrowserTab) -> Belongings {
  saved = json.decode<Notebook>(tab.stored(:local, "greedy-notebook") else "")
  Belongings {
    boards: Puzzle.all.map(puzzle => saved.board(puzzle)),
    finds: Puzzle.all.map(puzzle => saved.counterexample(puzzle)),
    picks: picked(tab),
  }
}

// A best answer is picked, and each wrong rule has a counterexample that its board has moved on
// from.
fn full_notebook(edit rng: Rng) -> Notebook {
  var full = Notebook()
  for puzzle in Puzzle.all {
    if puzzle.can_be_broken() { full.write(puzzle, Board(losing_board(edit rng, puzzle))) }
    full.write(puzzle, Board(crowded_board(edit rng, puzzle.has_weights)))
  }

  full.picks = full.answer().stand_in().picks.map(pick => pick.id)
  full
}

fn change_at_random(edit rng: Rng, tab: BrowserTab, puzzle: Puzzle) {
  bench = bench_of(puzzle)
  name = "{Char(u8('A' + rng.below(8)))}"
  keys = ["left", "right", "shift+right", "up", "delete"]
  match rng.below(8) {
    0 | 1 => {
      tool = button(bench, if rng.below(2) == 0 { "Reset" } else { "Clear" })
      if tab.is_enabled(tool) { tab.click(tool) }
    }
    2 if puzzle.can_be_broken() => show_me_one(tab, bench: bench)
    _ if tab.count(piece(name, bench)) == 0 => tab.click(labeled(bench, "Add {name}"))
    else => tab.press_in(piece(name, bench), keys[rng.below(keys.size)])
  }
}

test "Undo and Redo bring back all that the reader had, however the board was changed" {
  set_time_limit(120s)
  puzzle = Puzzle.all[each(0..Puzzle.all.size)]
  var rng = random.new(Int(puzzle))
  tab = resume(full_notebook(edit rng), puzzle)
  var versions: List<Belongings> = [belongings(tab)]
  while versions.size < 12 {
    change_at_random(edit rng, tab, puzzle)
    now = belongings(tab)
    if now != versions.last() { versions.push(now) }
  }

  for version in reverse versions[..versions.size - 1] {
    tab.click(button(bench_of(puzzle), "Undo"))
    expect belongings(tab) == version
  }

  for version in versions[1..] {
    tab.click(button(bench_of(puzzle), "Redo"))
    expect belongings(tab) == version
  }
}

test "Undo can't erase what another tab has done" {
  (one, other) = (open_tab("/"), open_tab("/"))
  one.press_in(piece("A"), "left")
  other.press_in(piece("B"), "right")
  expect hours(one, "B") == "B, 4 to 13" and hours(other, "A") == "A, 0 to 3"
  expect one.is_disabled(button("shortcuts", "Undo"))
}

test "a pick in another tab leaves Undo for a board that was cleared" {
  set_time_limit(120s)
  (one, other) = (open_tab("/"), open_tab("/"))
  one.press_in(piece("A"), "right")
  one.click(button("shortcuts", "Clear"))
  pick(other, "A")
  expect one.is_enabled(button("shortcuts", "Undo"))
  one.click(button("shortcuts", "Undo"))
  expect one.count(css("#shortcuts .piece")) == 6 and hours(one, "A") == "A, 2 to 5"
  one.click(button("shortcuts", "Undo"))
  expect hours(one, "A") == "A, 1 to 4" and picked(one) == "A" and picked(other) == "A"
}

test "another tab's edit takes away Undo for that board alone" {
  set_time_limit(120s)
  (one, other) = (open_tab("/"), open_tab("/"))
  one.press_in(piece("A"), "right")
  open_rule(one, "Shortest first")
  one.click(button("shortcuts", "Clear"))
  other.press_in(piece("A"), "right")
  open_rule(one, "Earliest start first")
  expect hours(one, "A") == "A, 3 to 6" and one.is_disabled(button("shortcuts", "Undo"))
  open_rule(one, "Shortest first")
  expect one.is_enabled(button("shortcuts", "Undo"))
  one.click(button("shortcuts", "Undo"))
  expect one.count(css("#shortcuts .piece")) == 6 and hours(one, "A") == "A, 0 to 6"
  open_rule(one, "Earliest start first")
  expect hours(one, "A") == "A, 3 to 6" and hours(other, "A") == "A, 3 to 6"
}

test "changing a rule of your own in another tab leaves Undo for its board" {
  set_time_limit(120s)
  (one, other) = (open_tab("/"), open_tab("/"))
  one.click(button("own", "Clear"))
  add_preference(other, "earliest finish")
  expect one.is_enabled(button("own", "Undo"))
  one.click(button("own", "Undo"))
  expect own_board(one) == ["A, 0 to 7", "B, 5 to 9", "C, 9 to 15", "D, 13 to 17", "E, 18 to 23"]
  expect own_preferences(one) == ["longest", "earliest_finish"]
}

// All that's in the browser's storage.
data Saved { notebook: Notebook, workshop: Workshop }

fn saved_in(tab: BrowserTab) -> Saved {
  Saved {
    notebook: json.decode<Notebook>(tab.stored(:local, "greedy-notebook") else "\{}"),
    workshop: json.decode<Workshop>(tab.stored(:local, "greedy-workshop") else "\{}"),
  }
}

fn Saved.board_of(self, exercise: Exercise) -> Board {
  match exercise {
    :given(puzzle) => @notebook.board(puzzle)
    :own(goal) => @workshop.board(goal)
  }
}

fn Saved.find_of(self, exercise: Exercise) -> Counterexample? {
  if exercise is :given(puzzle) { @notebook.counterexample(puzzle) } else { none }
}

// Saves one of the things that another tab could, about this exercise.
fn save_elsewhere(edit rng: Rng, tab: BrowserTab, exercise: Exercise) {
  var saved = saved_in(tab)
  drawn = Board(crowded_board(edit rng, exercise.has_weights()))
  match (exercise, rng.below(4)) {
    (:given(puzzle), 0) => saved.notebook.write(puzzle, drawn)

    // A tab that was asleep hears of several saves at once, and the board may be back as it was.
    (:given(puzzle), 1) if puzzle.can_be_broken() => {
      before = saved.board_of(exercise)
      saved.notebook.write(puzzle, Board(losing_board(edit rng, puzzle)))
      saved.notebook.write(puzzle, before, author: :page)
    }
    (:given(_), _) => saved.notebook.picks = [rng.below(8)]
    (:own(goal), 0) => saved.workshop.set_board(goal, drawn)
    (:own(goal), 1) =>
      saved.workshop.set_rule(OwnRule { goal, rule: Rule(Preference.all[rng.below(8)]) })
    (:own(goal), _) => if saved.workshop.keep(goal) is :replaced {
      saved.workshop.remove(saved.workshop.rule(goal))
    }
  }

  tab.store(:local, "greedy-notebook", json.encode(saved.notebook))
  tab.store(:local, "greedy-workshop", json.encode(saved.workshop))
}

// The boards that Undo and Redo should lead to, with the nearest last.
data Trail { back: List<Board> = [], forward: List<Board> = [] }

test "whatever another tab saves, each board has just the Undo and Redo that it should" {
  set_time_limit(120s)
  var rng = random.new(each(0..3))
  exercises: List<Exercise> = [
    :given(:shortest), :given(:earliest_finish), :given(:weighted_finish), :own(:count),
    :own(:weight),
  ]
  tab = open_tab("/")
  var trails = exercises.map(_ => Trail {}), spared = 0, emptied = 0
  for _ in 0..60 {
    at = rng.below(exercises.size)
    (bench, title) = match exercises[at] {
      :given(puzzle) => (bench_of(puzzle), puzzle.title)
      :own(goal) => ("own", goal.title)
    }

    open_rule(tab, title)
    expect tab.is_disabled(button(bench, "Undo")) == trails[at].back.is_empty()
    expect tab.is_disabled(button(bench, "Redo")) == trails[at].forward.is_empty()
    before = saved_in(tab)
    shown = before.board_of(exercises[at])
    edit trail = trails[at]
    if rng.below(2) == 0 and trail.forward.pop() is some(next) {
      tab.click(button(bench, "Redo"))
      expect saved_in(tab).board_of(exercises[at]) == next
      trail.back.push(shown)
    } else if rng.below(2) == 0 and trail.back.pop() is some(last) {
      tab.click(button(bench, "Undo"))
      expect saved_in(tab).board_of(exercises[at]) == last
      trail.forward.push(shown)
    } else {
      tab.click(labeled(bench, if shown.get(0) is none { "Add A" } else { "Remove A" }))
      trail = Trail { back: trail.back + [shown] }
    }

    ours = saved_in(tab)
    save_elsewhere(edit rng, tab, exercises[rng.below(exercises.size)])
    theirs = saved_in(tab)
    for other, exercise in exercises {
      if trails[other] == Trail {} { continue }
      if theirs.board_of(exercise) == ours.board_of(exercise)
          and theirs.find_of(exercise) == ours.find_of(exercise) {
        spared += 1
      } else {
        trails[other] = Trail {}
        emptied += 1
      }
    }
  }

  expect spared >= 50 and emptied >= 5
}

test "Undo can't erase a save that its tab hasn't heard of yet" {
  (bench, key) = each(("shortcuts", "greedy-notebook"), ("own", "greedy-workshop"))
  tab = open_tab("/")
  tab.click(button(bench, "Clear"))
  var saved = saved_in(tab)
  saved.notebook.write(:earliest_start, Board(lettered([(5, 6)])))
  saved.workshop.set_board(:count, Board(lettered([(5, 6)])))
  text = if bench == "own" { json.encode(saved.workshop) } else { json.encode(saved.notebook) }
  tab.store(:local, key, text, is_heard: false)

  // An edit that's made meanwhile is undone to the other tab's board, and no further.
  if each(false, true) { tab.click(labeled(bench, "Add B")) }
  tab.click(button(bench, "Undo"))
  expect hours(tab, "A", bench) == "A, 5 to 6" and tab.is_disabled(button(bench, "Undo"))
}

test "Undo keeps another tab's picks, and Redo brings back one whose interval it took away" {
  set_time_limit(120s)
  (one, other) = (open_tab("/"), open_tab("/"))
  open_rule(one, "Earliest finish first")
  one.click(labeled("shortcuts", "Add K"))
  one.click(labeled("shortcuts", "Remove J"))
  pick(other, "AK")
  one.click(button("shortcuts", "Undo"))
  expect picked(other) == "AK"
  one.click(button("shortcuts", "Undo"))
  expect picked(other) == "A"
  one.click(button("shortcuts", "Redo"))
  expect picked(other) == "AK"
}

test "saved text that makes no sense gives the starting board" {
  tab = open_blank_tab()
  backward = `{"boards":[["earliest_start",[{"id":1,"start":9,"end":2}]]]}`
  tab.store(:local, "greedy-notebook", each("nonsense", backward))
  tab.visit("/")
  expect hours(tab, "B") == "B, 3 to 12"
}

test "weights that were saved by hand don't reach the picker or the proof" {
  tab = open_blank_tab()
  (weight, room) = each((1, 1), (5, 4))
  interval = `{"id":0,"start":0,"end":9,"weight":` + "{weight}}"
  tab.store(:local, "greedy-notebook", `{"boards":[["earliest_finish",[` + interval + "]]]}")
  tab.visit("/")

  // With a weight of 1 the saved board is used, and otherwise the starting one.
  expect tab.is_visible("Click intervals to pick them. There's room for {room}.")
  expect tab.texts(css(".stage .score")) == ["{room}", "{room}"]
}

test "the page still works when nothing can be saved" {
  tab = open_tab("/")
  tab.set_storage_full(true)
  break_earliest_start(tab)
  expect hours(tab, "B") == "B, 0 to 9" and tab.texts(css(standing)) == ["Broken"]
  tab.click(button("shortcuts", "Undo"))
  expect hours(tab, "B") == "B, 1 to 10"
}

test "Undo can't erase what another tab has done to a board of your own" {
  (one, other) = (open_tab("/"), open_tab("/"))
  one.press_in(piece("A", "own"), "right")
  expect one.is_enabled(button("own", "Undo"))
  other.press_in(piece("B", "own"), "right")
  expect hours(one, "B", "own") == "B, 6 to 10" and hours(other, "A", "own") == "A, 1 to 8"
  expect one.is_disabled(button("own", "Undo"))
}

test "a saved entry opens, and one that was forged can still be removed" {
  tab = open_blank_tab()
  board = `[{"id":0,"start":0,"end":3},{"id":1,"start":2,"end":4},{"id":2,"start":3,"end":5}]`
  entries = ["shortest", "latest_start"].map(preference => {
    `[{"goal":"count","rule":{"preferences":["` + preference + `"]}},` + board + "]"
  })

  tab.store(:local, "greedy-workshop", `{"entries":[` + entries.join(",") + "]}")
  tab.visit("/")
  expect tab.texts(css(".entry s")) == ["Count intervals: shortest first"]
  expect tab.is_visible("What was saved for this rule isn't a counterexample.")
  tab.click("Remove Count intervals: latest start first")
  expect tab.count(css(".entry")) == 1
}
