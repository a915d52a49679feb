// What's saved, and which counterexample is kept. undo.tests and browser_tabs.tests have the rest
// of the tests for work.stet.
import test_tabs { BrowserTab, css, open_blank_tab, open_tab, wait }
import ./views/reader {
  break_earliest_start, button, copied_test, hours, open_rule, piece, pull, saved_in, show_me_one,
  standing,
}

with test_tabs

// What an earlier version of the page saved for a counterexample to shortest first.
const saved_find = `[["shortest",[{"id":0,"start":0,"end":3,"weight":1},{"id":1,"start":2,"end":4,"weight":1},{"id":2,"start":3,"end":5,"weight":1}]]]`
const shortest = "Shortest first"
const own_test = "3\n0 3\n2 4\n3 5\n"

fn resume_own_find() -> BrowserTab {
  tab = open_blank_tab()
  tab.store(
    :local,
    "greedy-notebook",
    `{"boards":` + saved_find + `,"finds":` + saved_find + `,"picks":[]}`,
  )
  tab.visit("/")
  open_rule(tab, "Shortest first")
  tab
}

// These come back to saved work.

test "a board and its counterexample outlast a reload" {
  tab = open_tab("/")
  expect standing(tab) == ["Still standing"]
  break_earliest_start(tab)
  tab.reload()
  expect hours(tab, "B") == "B, 0 to 9"
  tab.click(button("shortcuts", "Reset"))
  expect standing(tab) == ["Broken"]
}

test "work from before there were rules of your own is left as it was by keeping one" {
  tab = resume_own_find()
  earlier = tab.stored(:local, "greedy-notebook")
  tab.type("First preference", "shortest")
  tab.click("Is it right?")
  tab.click("Keep it in my notebook")
  tab.reload()
  expect tab.stored(:local, "greedy-notebook") == earlier and copied_test(tab, shortest) == own_test
  expect tab.has_text(css(".tally-line"), "You've broken 1 of the 6")
    and tab.count(css(".entry")) == 1
}

test "a saved entry opens, and one that was forged can still be removed" {
  tab = open_blank_tab()
  board = `[{"id":0,"start":0,"end":3},{"id":1,"start":2,"end":4},{"id":2,"start":3,"end":5}]`
  entries = ["shortest", "latest_start"].map(preference => {
    `[{"goal":"count","rule":{"preferences":["` + preference + `"]}},` + board + "]"
  })

  tab.store(:local, "greedy-workshop", `{"entries":[` + entries.join(",") + "]}")
  tab.visit("/")
  expect tab.texts(css(".entry s")) == ["Count intervals: shortest first"]
  expect tab.is_visible("What was saved for this rule isn't a counterexample.")
  tab.click("Remove Count intervals: latest start first")
  expect tab.count(css(".entry")) == 1
}

test "saved text that makes no sense gives the starting board" {
  tab = open_blank_tab()
  backward = `{"boards":[["earliest_start",[{"id":1,"start":9,"end":2}]]]}`
  tab.store(:local, "greedy-notebook", each("nonsense", backward))
  tab.visit("/")
  expect hours(tab, "B") == "B, 3 to 12"
}

test "weights that were saved by hand don't reach the picker or the proof" {
  tab = open_blank_tab()
  (weight, room) = each((1, 1), (5, 4))
  interval = `{"id":0,"start":0,"end":9,"weight":` + "{weight}}"
  tab.store(:local, "greedy-notebook", `{"boards":[["earliest_finish",[` + interval + "]]]}")
  tab.visit("/")

  // With a weight of 1 the saved board is used, and otherwise the starting one.
  expect tab.is_visible("Click intervals to pick them. There's room for {room}.")
  expect tab.texts(css(".stage .score")) == ["{room}", "{room}"]
}

test "the page still works when nothing can be saved" {
  tab = open_tab("/")
  tab.set_storage_full(true)
  break_earliest_start(tab)
  expect hours(tab, "B") == "B, 0 to 9" and standing(tab) == ["Broken"]
  tab.click(button("shortcuts", "Undo"))
  expect hours(tab, "B") == "B, 1 to 10"
}

// These are about which counterexample is kept.

test "a counterexample that a drag only passes through isn't kept" {
  tab = open_tab("/")
  pull(tab, "B", 8.0, 5.0)
  tab.press("escape")
  tab.pointer_up()
  expect standing(tab) == ["Still standing"]
}

test "the coach's board leaves the reader's counterexample, and Undo takes back an edit that doesn't" {
  tab = open_tab("/")
  for _ in 0..14 { tab.press_in(piece("E"), "left") }
  for _ in 0..3 { tab.press("shift+right") }
  expect tab.texts(css(".exhibit .kept")) == ["E", "A", "C"]
  tab.click(button("shortcuts", "Reset"))
  show_me_one(tab)
  expect hours(tab, "B") == "B, 0 to 9" and tab.texts(css(".exhibit .kept")) == ["E", "A", "C"]

  // A key that can't move anything isn't an edit.
  tab.press_in(piece("B"), "left")
  expect tab.texts(css(".exhibit .kept")) == ["E", "A", "C"]
  tab.press_in(piece("F"), "right")
  expect tab.texts(css(".exhibit .kept")) == ["B", "A", "C"]
  tab.click(button("shortcuts", "Undo"))
  expect tab.texts(css(".exhibit .kept")) == ["E", "A", "C"]
}

test "only an edit by hand replaces a counterexample, through Undo, Redo and a reload" {
  set_time_limit(120s)
  tab = resume_own_find()
  show_me_one(tab)
  expect tab.count(css("#shortcuts .piece")) == 6 and copied_test(tab, shortest) == own_test
  tab.click(button("shortcuts", "Undo"))
  expect tab.count(css("#shortcuts .piece")) == 3 and copied_test(tab, shortest) == own_test
  tab.click(button("shortcuts", "Redo"))
  expect tab.count(css("#shortcuts .piece")) == 6 and copied_test(tab, shortest) == own_test
  tab.click("Trim it to its essentials")
  tab.click("Put it on my board")
  expect copied_test(tab, shortest) == own_test
  tab.reload()
  open_rule(tab, "Shortest first")
  expect ["A", "B", "C"].map(name => hours(tab, name)) == ["A, 0 to 3", "B, 2 to 4", "C, 3 to 6"]
  expect copied_test(tab, shortest) == own_test and tab.has_text(css(".kind"), "loses by a tie")

  tab.press_in(piece("C"), "shift+right")
  expect copied_test(tab, shortest) == "3\n0 3\n2 4\n3 6\n"
    and tab.has_text(css(".kind"), "a sure loss")
}

fn finds(tab: BrowserTab) -> List<Counterexample?> {
  saved = saved_in(tab)
  Puzzle.all.map(puzzle => saved.find_of(:given(puzzle)))
}

test "a failing board is judged, but leaves the reader's counterexample" {
  tab = resume_own_find()
  kept = finds(tab)
  tab.click("Run 500 random tests")
  wait(2s)
  tab.click(css(".tally[aria-label='Shortest first'] button"))
  expect tab.count(css("#shortcuts .piece")) == 12 and tab.is_visible("Counterexample!")
  expect finds(tab) == kept and copied_test(tab, shortest) == own_test
}
