import test_tabs { css, open_tab, wait }
import ./reader {
  break_earliest_start, button, drag, hours, labeled, open_rule, piece, pull, track, x_of,
}

with test_tabs

test "the scores follow a drag, which is one step to undo" {
  tab = open_tab("/")
  pull(tab, "B", 8.0, 5.0)
  expect tab.texts(css("#shortcuts .score")) == ["3", "4"]
  tab.pointer_up()
  expect hours(tab, "B") == "B, 0 to 9"
  expect tab.texts(css("#shortcuts .lane-rule .bar")) == ["B", "D", "F"]
  expect tab.texts(css("#shortcuts .editor .tone-rule")) == ["B", "D", "F"]
  expect tab.texts(css("#shortcuts .lane-best .bar")) == ["A", "C", "D", "F"]
  expect tab.is_visible("Counterexample!")
    and tab.is_visible("The rule scores 3, but 4 is possible.")
  tab.click(button("shortcuts", "Undo"))
  expect hours(tab, "B") == "B, 3 to 12" and not tab.is_visible("Counterexample!")
  expect tab.is_disabled(button("shortcuts", "Undo"))
  tab.click(button("shortcuts", "Redo"))
  expect hours(tab, "B") == "B, 0 to 9"
}

test "a bar is drawn over its own hours" {
  tab = open_tab("/")
  bar = tab.bounding_box(css("#shortcuts [data-row=B] .bar"))
  expect (bar.x - tab.bounding_box(track("B")).x - x_of(tab, 3.0)).abs() < 1.5
  expect (bar.width - x_of(tab, 9.0)).abs() < 1.5
}

test "either end stretches, an empty row draws, and the rest of a row does nothing" {
  tab = open_tab("/")
  drag(tab, "C", 7.0, 5.0)
  drag(tab, "C", 10.0, 13.0)
  drag(tab, "C", 20.0, 23.0)
  expect hours(tab, "C") == "C, 5 to 13"
  drag(tab, "G", 16.0, 10.0)
  drag(tab, "H", 5.5, 5.5)
  expect hours(tab, "G") == "G, 10 to 16" and hours(tab, "H") == "H, 4 to 7"
}

test "Escape abandons a drag, and other keys wait for it to end" {
  tab = open_tab("/")
  pull(tab, each("B", "G"), 8.0, 5.0)
  tab.press("right")
  tab.press("delete")
  tab.press("escape")
  tab.pointer_up()
  expect hours(tab, "B") == "B, 3 to 12" and tab.count(piece("G")) == 0
  expect tab.is_disabled(button("shortcuts", "Undo"))
}

test "Ctrl+Z waits for a drag to end" {
  tab = open_tab("/")
  tab.press_in(piece("A"), "left")
  pull(tab, "B", 8.0, 10.0)
  tab.press("ctrl+z")
  tab.pointer_up()
  expect hours(tab, "A") == "A, 0 to 3" and hours(tab, "B") == "B, 5 to 14"
}

test "an interrupted touch changes nothing, and a second finger is ignored" {
  tab = open_tab("/")
  tab.finger_down(track("B"), x_of(tab, 8.0), 15.0)
  tab.finger_move(track("B"), x_of(tab, 12.0), 15.0)
  expect hours(tab, "B") == "B, 7 to 16"
  tab.cancel_touch()
  expect hours(tab, "B") == "B, 3 to 12"

  tab.finger_down(track("B"), x_of(tab, 8.0), 15.0)
  tab.finger_down(track("E"), x_of(tab, 16.0), 15.0, finger: 2)
  tab.finger_move(track("E"), x_of(tab, 20.0), 15.0, finger: 2)
  tab.finger_up(finger: 2)
  tab.finger_move(track("B"), x_of(tab, 10.0), 15.0)
  tab.finger_up()
  expect hours(tab, "B") == "B, 5 to 14" and hours(tab, "E") == "E, 14 to 19"
}

test "a board that's cleared under a resting finger can still be drawn on" {
  tab = open_tab("/")
  open_rule(tab, "Earliest finish first")
  tab.finger_down(track("J"), x_of(tab, 21.0), 15.0)
  tab.press_in(button("shortcuts", "Clear"), "enter")
  tab.finger_up()
  tab.tap(labeled("shortcuts", "Add A"))
  expect tab.texts(css("#shortcuts .editor .bar")) == ["A"]
}

type Interruption = undo | undo_key | reset | clear | other_tab

test "whatever replaces a board during a drag has the last word, and the board still works" {
  set_time_limit(120s)
  interruption = Interruption.all[each(0..Interruption.all.size)]

  // B's row is always there, and K's goes once the board is short enough.
  (name, from, to) = each(("B", 3.5, 7.5), ("K", 12.5, 12.5))
  (tab, other) = (open_tab("/"), open_tab("/"))
  open_rule(tab, "Earliest finish first")
  open_rule(other, "Earliest finish first")
  tab.click(labeled("shortcuts", "Add K"))
  tab.finger_down(track(name), x_of(tab, from), 15.0)
  tab.finger_move(track(name), x_of(tab, to), 15.0)
  match interruption {
    :undo => tab.press_in(button("shortcuts", "Undo"), "enter")
    :undo_key => tab.press_in(css("#shortcuts [aria-selected=true]"), "ctrl+z")
    :reset => tab.press_in(button("shortcuts", "Reset"), "enter")
    :clear => tab.press_in(button("shortcuts", "Clear"), "enter")
    :other_tab => other.click(button("shortcuts", "Clear"))
  }

  replaced = tab.stored(:local, "greedy-notebook")
  tab.finger_up()
  expect tab.stored(:local, "greedy-notebook") == replaced
  had = tab.count(piece("A"))
  tab.tap(css("#shortcuts [data-row=A] button"))
  expect tab.count(piece("A")) == 1 - had
}

test "the keyboard and the buttons can do all that the pointer can" {
  tab = open_tab("/")
  tab.click(labeled("shortcuts", "Add G"))
  tab.press_in(piece("G"), "left")
  tab.press("shift+right")
  expect hours(tab, "G") == "G, 10 to 14"
  tab.press("delete")
  expect tab.count(piece("G")) == 0
  tab.press("ctrl+z")
  expect hours(tab, "G") == "G, 10 to 14"
  tab.click(labeled("shortcuts", "Remove A"))
  expect tab.texts(css("#shortcuts .editor .bar")) == ["B", "C", "D", "E", "F", "G"]
}

test "a board can be cleared, filled to its last letter and reset" {
  tab = open_tab("/")
  tab.click(button("shortcuts", "Clear"))
  expect tab.is_visible("An empty hall") and tab.texts(css("#shortcuts .score")) == ["0", "0"]
  for name in "ABCDEFGHIJKL".chars { tab.click(labeled("shortcuts", "Add {name}")) }
  expect tab.count(css("#shortcuts .line")) == 12 and tab.count(css("#shortcuts .piece")) == 12
  tab.click(button("shortcuts", "Reset"))
  expect tab.count(css("#shortcuts .piece")) == 6
}

test "each rule has its own board and its own history" {
  tab = open_tab("/")
  break_earliest_start(tab)
  open_rule(tab, "Shortest first")
  expect hours(tab, "B") == "B, 2 to 5" and tab.is_disabled(button("shortcuts", "Undo"))
  open_rule(tab, "Earliest start first")
  tab.click(button("shortcuts", "Undo"))
  expect hours(tab, "B") == "B, 1 to 10"
}
