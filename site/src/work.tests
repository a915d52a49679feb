import test_tabs { css, open_blank_tab, open_tab }
import ./views/reader { break_earliest_start, button, hours, open_rule, pick, picked, piece, pull }

with test_tabs

const standing = "#shortcuts [aria-selected=true] small"

test "a board and its counterexample outlast a reload" {
  tab = open_tab("/")
  expect tab.texts(css(standing)) == ["Still standing"]
  break_earliest_start(tab)
  tab.reload()
  expect hours(tab, "B") == "B, 0 to 9"
  tab.click(button("shortcuts", "Reset"))
  expect tab.texts(css(standing)) == ["Broken"]
}

test "a counterexample that a drag only passes through isn't kept" {
  tab = open_tab("/")
  pull(tab, "B", 8.0, 5.0)
  tab.press("escape")
  tab.pointer_up()
  expect tab.texts(css(standing)) == ["Still standing"]
}

test "Undo brings back the picks that went with the board" {
  tab = open_tab("/")
  pick(tab, "ADGJ")
  open_rule(tab, "Earliest finish first")
  tab.click(button("shortcuts", "Clear"))
  expect picked(tab) == ""
  tab.click(button("shortcuts", "Undo"))
  expect picked(tab) == "ADGJ"
}

test "Undo brings back the reader's counterexample after the coach's has replaced it" {
  tab = open_tab("/")
  for _ in 0..14 { tab.press_in(piece("E"), "left") }
  for _ in 0..3 { tab.press("shift+right") }
  expect tab.texts(css(".exhibit .kept")) == ["E", "A", "C"]
  tab.click(button("shortcuts", "Reset"))
  for _ in 0..3 { tab.click(css("#shortcuts .hints button")) }
  expect tab.texts(css(".exhibit .kept")) == ["B", "A", "C"]
  tab.click(button("shortcuts", "Undo"))
  expect tab.texts(css(".exhibit .kept")) == ["E", "A", "C"]
}

test "Undo can't erase what another tab has done" {
  (one, other) = (open_tab("/"), open_tab("/"))
  one.press_in(piece("A"), "left")
  other.press_in(piece("B"), "right")
  expect hours(one, "B") == "B, 4 to 13" and hours(other, "A") == "A, 0 to 3"
  expect one.is_disabled(button("shortcuts", "Undo"))
}

test "saved text that makes no sense gives the starting board" {
  tab = open_blank_tab()
  backward = `{"boards":[["earliest_start",[{"id":1,"start":9,"end":2}]]]}`
  tab.store(:local, "greedy-notebook", each("nonsense", backward))
  tab.visit("/")
  expect hours(tab, "B") == "B, 3 to 12"
}

test "weights that were saved by hand don't reach the picker or the proof" {
  tab = open_blank_tab()
  (weight, room) = each((1, 1), (5, 4))
  interval = `{"id":0,"start":0,"end":9,"weight":` + "{weight}}"
  tab.store(:local, "greedy-notebook", `{"boards":[["earliest_finish",[` + interval + "]]]}")
  tab.visit("/")

  // With a weight of 1 the saved board is used, and otherwise the starting one.
  expect tab.is_visible("Click intervals to pick them. There's room for {room}.")
  expect tab.texts(css(".stage .score")) == ["{room}", "{room}"]
}

test "the page still works when nothing can be saved" {
  tab = open_tab("/")
  tab.set_storage_full(true)
  break_earliest_start(tab)
  expect hours(tab, "B") == "B, 0 to 9" and tab.texts(css(standing)) == ["Broken"]
}
