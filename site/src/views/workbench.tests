import test_tabs { BrowserTab, css, open_tab, wait }
import ../core/interval { lettered }
import ./reader { button, hours, labeled, open_rule, own_board, piece, resume_own }

with test_tabs

test "each rule shows its picks, its score and its reasons" {
  tab = open_tab("/")
  expect tab.texts(css("#shortcuts .lane-rule .bar")) == ["A", "C", "D", "F"]
  expect tab.texts(css("#shortcuts .score")) == ["4", "4"]
  open_rule(tab, "Shortest first")
  expect tab.texts(css("#shortcuts .lane-rule .bar")) == ["B", "C", "E"]
  expect tab.texts(css("#shortcuts .turns li")) == [
    "Takes B (3 hours), which rules out A.",
    "Takes E (4 hours), which rules out D and F.",
    "Takes C (6 hours).",
  ]
  expect tab.has_text(css("#shortcuts .verdict"), "It scores 3, and nothing scores more.")
}

test "one extra unit of weight breaks earliest finish first" {
  tab = open_tab("/")
  expect tab.texts(css("#weights .score")) == ["4", "4"]
  tab.click("Make B heavier")
  expect tab.texts(css("#weights .score")) == ["4", "5"]
  expect tab.texts(css("[role=tab] s")) == ["Earliest finish, with weights"]
  tab.click("Trim it to its essentials")
  wait(20s)
  expect tab.texts(css("dialog .kept")) == ["A 1", "B 2"]
}

test "weights stay from 1 to 9, and only where the puzzle has them" {
  tab = open_tab("/")
  tab.press_in(piece("B", "weights"), "down")
  expect tab.is_disabled("Make B lighter")
  for _ in 0..10 { tab.press("up") }
  expect hours(tab, "B", "weights") == "B, 1 to 6, weight 9" and tab.is_disabled("Make B heavier")
  tab.click("Make B lighter")
  expect tab.texts(css("#weights .score")) == ["4", "11"]
  tab.press_in(piece("B"), "up")
  expect tab.is_disabled(button("shortcuts", "Undo"))
}

test "weights start from the proof's board, and leave that board alone" {
  tab = open_tab("/")
  open_rule(tab, "Earliest finish first")
  tab.click(labeled("shortcuts", "Remove J"))
  expect tab.count(css("#weights .piece")) == 9
  tab.click(labeled("weights", "Remove A"))
  expect tab.count(css("#shortcuts .piece")) == 9
  tab.click(button("weights", "Reset"))
  expect tab.count(css("#weights .piece")) == 9
}

fn weighted_letters(tab: BrowserTab) -> Text { tab.texts(css("#weights .editor .bar b")).join("") }

test "the weighted board doesn't follow the proof's again after Undo or Reset" {
  tab = open_tab("/")
  tab.click(labeled("weights", "Remove A"))
  tab.click(button("weights", "Undo"))
  open_rule(tab, "Earliest finish first")
  tab.click(labeled("shortcuts", "Remove J"))
  expect weighted_letters(tab) == "ABCDEFGHIJ"
  tab.click(button("weights", "Reset"))
  expect weighted_letters(tab) == "ABCDEFGHI"
  tab.click(labeled("shortcuts", "Remove I"))
  expect weighted_letters(tab) == "ABCDEFGHI"
}

test "both tabs for a rule of your own begin as longest first, which holds" {
  tab = open_tab("/")
  expect tab.texts(css("#own [role=tab]")) == ["Count intervals", "Add up weights"]
  for (title, score) in [("Count intervals", "3"), ("Add up weights", "12")] {
    open_rule(tab, title)
    expect tab.texts(css("#own .turns li"))[0] == "Takes A (7 hours), which rules out B."
    expect tab.texts(css("#own .score")) == [score, score]
  }
}

test "each of those tabs has its own board and history, and the boards outlast a reload" {
  tab = open_tab("/")
  tab.click(labeled("own", "Remove E"))
  open_rule(tab, "Add up weights")
  expect own_board(tab).size == 5 and tab.is_disabled(button("own", "Undo"))
  tab.press_in(piece("B", "own"), "up")
  tab.press("ctrl+z")
  expect hours(tab, "B", "own") == "B, 5 to 9, weight 3"
  tab.click(button("own", "Redo"))
  tab.reload()
  expect own_board(tab) == ["A, 0 to 7", "B, 5 to 9", "C, 9 to 15", "D, 13 to 17"]
  open_rule(tab, "Add up weights")
  expect hours(tab, "B", "own") == "B, 5 to 9, weight 4"
  tab.click(button("own", "Reset"))
  expect hours(tab, "B", "own") == "B, 5 to 9, weight 3"
}

test "the keys undo and redo on a board of your own alone, and a new edit empties Redo" {
  tab = open_tab("/")
  tab.press_in(piece("B", "own"), "backspace")
  expect tab.count(piece("B", "own")) == 0
  tab.press("ctrl+z")
  expect hours(tab, "B", "own") == "B, 5 to 9"
  tab.press("ctrl+shift+z")
  expect tab.count(piece("B", "own")) == 0
  tab.press("ctrl+z")
  expect tab.is_enabled(button("own", "Redo"))
  tab.press_in(piece("E", "own"), "right")
  expect hours(tab, "E", "own") == "E, 19 to 24" and tab.is_disabled(button("own", "Redo"))
  expect tab.is_disabled(button("shortcuts", "Undo"))
}

test "a board of your own is judged and trimmed like the others" {
  tab = resume_own(:count, lettered([(0, 4), (2, 10), (8, 12), (14, 16)]))
  expect tab.texts(css("#own .lane-rule .bar")) == ["B", "D"]
  expect tab.is_visible("The rule scores 2, but 3 is possible.")
  tab.click("Trim it to its essentials")
  wait(5s)
  expect tab.texts(css("dialog h2")) == ["Count intervals: longest first"]
  expect tab.has_text(css("dialog .kind"), "This is a sure loss")
  tab.click("Put it on my board")
  expect own_board(tab) == ["A, 0 to 1", "B, 0 to 2", "C, 1 to 2"]
  tab.click("Trim it to its essentials")
  tab.click("Carry on")
  expect tab.count(css("dialog")) == 0 and tab.is_focused("Trim it to its essentials")
}
