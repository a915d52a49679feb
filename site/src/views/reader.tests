// The things that a reader does and sees, for the page tests.
import json
import test_tabs { BrowserTab, css, in_row, open_blank_tab }
import ../core/board { Board }
import ../core/counterexample { Counterexample }
import ../core/exercise { Exercise }
import ../core/interval { Interval }
import ../core/notebook { Notebook }
import ../core/own_rule { Goal, build }
import ../core/preference { Preference }
import ../core/puzzle { Puzzle }
import ../core/workshop { Workshop }

// Comes back to saved work, and opens this puzzle.
pub fn resume(notebook: Notebook, puzzle: Puzzle) -> BrowserTab {
  tab = open_blank_tab()
  tab.store(:local, "greedy-notebook", json.encode(notebook))
  tab.visit("/")
  open_rule(tab, puzzle.title)
  tab
}

// The same, where the only work is this board, which the reader drew for the puzzle.
pub fn resume_with(puzzle: Puzzle, intervals: [Interval]) -> BrowserTab {
  var notebook = Notebook()
  notebook.write(puzzle, Board(intervals))
  resume(notebook, puzzle)
}

// Comes back to a saved rule and board in one of the tabs for a rule of one's own, and opens that
// tab.
pub fn resume_own(
  goal: Goal,
  intervals: [Interval],
  preferences: List<Preference> = [:longest],
) -> BrowserTab {
  var workshop = Workshop()
  workshop.set_rule(build(goal, preferences) else panic("the test's rule should be legal"))
  workshop.set_board(goal, Board(intervals))
  tab = open_blank_tab()
  tab.store(:local, "greedy-workshop", json.encode(workshop))
  tab.visit("/")
  open_rule(tab, goal.title)
  tab
}

// All that's in the browser's storage.
pub data Saved { notebook: Notebook, workshop: Workshop }

pub fn saved_in(tab: BrowserTab) -> Saved {
  Saved {
    notebook: json.decode<Notebook>(tab.stored(:local, "greedy-notebook") else "\{}"),
    workshop: json.decode<Workshop>(tab.stored(:local, "greedy-workshop") else "\{}"),
  }
}

pub fn Saved.board_of(self, exercise: Exercise) -> Board {
  match exercise {
    :given(puzzle) => @notebook.board(puzzle)
    :own(goal) => @workshop.board(goal)
  }
}

pub fn Saved.find_of(self, exercise: Exercise) -> Counterexample? {
  if exercise is :given(puzzle) { @notebook.counterexample(puzzle) } else { none }
}

pub fn own_preferences(tab: BrowserTab) -> List<Text> {
  List.filled_by(tab.count(css("#own select")), at => tab.value(css("#preference-{at}")))
}

pub fn add_preference(tab: BrowserTab, label: Str) {
  tab.click("Add a preference")
  tab.click(css("[role=menuitem]", text: label))
}

pub fn own_board(tab: BrowserTab) -> List<Text> {
  tab.texts(css("#own .editor .bar b")).map(name => hours(tab, name, "own"))
}

pub fn bench_of(puzzle: Puzzle) -> Str {
  if puzzle.has_weights { "weights" } else { "shortcuts" }
}

pub fn open_rule(tab: BrowserTab, title: Str) { tab.click(css("[role=tab]", showing: title)) }

// What the first bench's open tab says of its rule.
pub fn standing(tab: BrowserTab) -> List<Text> {
  tab.texts(css("#shortcuts [aria-selected=true] small"))
}

pub fn track(name: Str, bench: Str = "shortcuts") -> Text {
  css("#{bench} [data-row={name}] .track")
}

pub fn piece(name: Str, bench: Str = "shortcuts") -> Text {
  css("#{bench} [data-row={name}] .piece")
}

pub fn button(section: Str, text: Str) -> Text { css("#{section} button", text: text) }
pub fn labeled(section: Str, label: Str) -> Text { css("#{section} [aria-label='{label}']") }

pub fn hours(tab: BrowserTab, name: Str, bench: Str = "shortcuts") -> Text {
  tab.attribute(piece(name, bench), "aria-valuetext") else ""
}

pub fn x_of(tab: BrowserTab, hour: F64) -> F64 { tab.bounding_box(track("A")).width * hour / 24.0 }

// Starts a drag along a row, and doesn't let go.
pub fn pull(tab: BrowserTab, name: Str, from: F64, to: F64) {
  tab.point_at(track(name), x_of(tab, from), 15.0)
  tab.pointer_down()
  tab.point_at(track(name), x_of(tab, to), 15.0)
}

pub fn drag(tab: BrowserTab, name: Str, from: F64, to: F64) {
  pull(tab, name, from, to)
  tab.pointer_up()
}

// B then starts before A, and covers both A and C.
pub fn break_earliest_start(tab: BrowserTab) {
  for _ in 0..3 { tab.press_in(piece("B"), "left") }
}

// The coach only offers a board, or lets the reader give up, once the open rule has no hints left.
pub fn take_every_hint(tab: BrowserTab, bench: Str = "shortcuts") {
  for request in ["Ask the coach", "Another hint"] {
    while tab.count(button(bench, request)) > 0 { tab.click(button(bench, request)) }
  }
}

pub fn show_me_one(tab: BrowserTab, bench: Str = "shortcuts") {
  take_every_hint(tab, bench: bench)
  tab.click(button(bench, "Show me one"))
}

// Copies the notebook's card with this title. It uses a key, since a notice may cover the button.
pub fn copied_test(tab: BrowserTab, title: Str) -> Text? {
  tab.press_in(in_row(title, "Copy as test input"), "enter")
  tab.copied()
}

// Whether all of the open dialog's controls can be seen, with no scrolling, in a window this tall.
pub fn shows_every_control(tab: BrowserTab, height: F64) -> Bool {
  frame = tab.bounding_box(css("dialog"))
  controls = tab.bounding_boxes(css("dialog button, dialog input"))
  controls.size >= 3 and not tab.overflows_horizontally(css("dialog")) and controls.all(box => {
    box.y >= max(frame.y, 0.0) and box.y + box.height <= min(frame.y + frame.height, height)
  })
}

pub fn pick(tab: BrowserTab, names: Str) {
  for name in names.chars { tab.click(css(".choice[aria-label^='Pick {name}']")) }
}

pub fn picked(tab: BrowserTab) -> Text { tab.texts(css(".picker .lane .bar")).join("") }
