import test_tabs { css, open_tab, wait }
import ../core/interval { lettered }
import ./reader {
  add_preference, button, hours, labeled, open_rule, own_board, own_preferences, piece, resume_own,
}

with test_tabs

test "both tabs for a rule of your own begin as longest first, which holds" {
  tab = open_tab("/")
  expect tab.texts(css("#own [role=tab]")) == ["Count intervals", "Add up weights"]
  for (title, score) in [("Count intervals", "3"), ("Add up weights", "12")] {
    open_rule(tab, title)
    expect tab.texts(css("#own .turns li"))[0] == "Takes A (7 hours), which rules out B."
    expect tab.texts(css("#own .score")) == [score, score]
  }
}

test "each of those tabs has its own board and history, and the boards outlast a reload" {
  tab = open_tab("/")
  tab.click(labeled("own", "Remove E"))
  open_rule(tab, "Add up weights")
  expect own_board(tab).size == 5 and tab.is_disabled(button("own", "Undo"))
  tab.press_in(piece("B", "own"), "up")
  tab.press("ctrl+z")
  expect hours(tab, "B", "own") == "B, 5 to 9, weight 3"
  tab.click(button("own", "Redo"))
  tab.reload()
  expect own_board(tab) == ["A, 0 to 7", "B, 5 to 9", "C, 9 to 15", "D, 13 to 17"]
  open_rule(tab, "Add up weights")
  expect hours(tab, "B", "own") == "B, 5 to 9, weight 4"
  tab.click(button("own", "Reset"))
  expect hours(tab, "B", "own") == "B, 5 to 9, weight 3"
}

test "the keys undo and redo on a board of your own alone, and a new edit empties Redo" {
  tab = open_tab("/")
  tab.press_in(piece("B", "own"), "backspace")
  expect tab.count(piece("B", "own")) == 0
  tab.press("ctrl+z")
  expect hours(tab, "B", "own") == "B, 5 to 9"
  tab.press("ctrl+shift+z")
  expect tab.count(piece("B", "own")) == 0
  tab.press("ctrl+z")
  expect tab.is_enabled(button("own", "Redo"))
  tab.press_in(piece("E", "own"), "right")
  expect hours(tab, "E", "own") == "E, 19 to 24" and tab.is_disabled(button("own", "Redo"))
  expect tab.is_disabled(button("shortcuts", "Undo"))
}

test "a board of your own is judged and trimmed like the others" {
  tab = resume_own(:count, lettered([(0, 4), (2, 10), (8, 12), (14, 16)]))
  expect tab.texts(css("#own .lane-rule .bar")) == ["B", "D"]
  expect tab.is_visible("The rule scores 2, but 3 is possible.")
  tab.click("Trim it to its essentials")
  wait(5s)
  expect tab.texts(css("dialog h2")) == ["Count intervals: longest first"]
  expect tab.has_text(css("dialog .kind"), "This is a sure loss")
  tab.click("Put it on my board")
  expect own_board(tab) == ["A, 0 to 1", "B, 0 to 2", "C, 1 to 2"]
  tab.click("Trim it to its essentials")
  tab.click("Carry on")
  expect tab.count(css("dialog")) == 0 and tab.is_focused("Trim it to its essentials")
}

const answer = css("#own .hints p")

test "only the coach calls a rule right, and changing the rule takes that back" {
  tab = resume_own(:count, lettered([(0, 2), (3, 4), (2, 5)]), preferences: [:latest_start])
  drawn: List<Text> = ["A, 0 to 2", "B, 3 to 4", "C, 2 to 5"]
  tab.click("Run 500 random tests on this rule")
  wait(2s)
  expect tab.texts(css("#own .tally p")) == ["Passed all 500"] and tab.count(answer) == 0
  tab.click("Is it right?")
  expect tab.has_text(
    answer,
    "Yes, on every board, because its swaps never stop. Each pick starts last",
  )
  expect own_board(tab) == drawn and tab.is_disabled(button("own", "Undo"))

  add_preference(tab, "shortest")
  for key in ["shift+tab", "space", "left", "space"] { tab.press(key) }
  expect tab.count(answer) == 0 and tab.texts(css("#own .tally p")) == ["Not tested yet"]
  tab.click("Is it right?")
  expect tab.has_text(answer, "No. The board now has a sure loss")
  expect tab.texts(css("#own .score")) == ["1", "2"]
  tab.click(button("own", "Undo"))
  expect own_board(tab) == drawn and own_preferences(tab) == ["shortest", "latest_start"]
  expect tab.texts(answer) == ["No. Ask again, and I'll put a sure loss on the board."]
}

test "the results and the coach's answer outlast an edit, but not a visit to the other tab" {
  tab = open_tab("/")
  tab.type("First preference", "latest start")
  tab.click("Run 500 random tests on this rule")
  wait(2s)
  tab.click("Is it right?")
  tab.click(labeled("own", "Remove E"))
  expect tab.texts(css("#own .tally p")) == ["Passed all 500"]
  expect tab.has_text(answer, "Yes, on every board")

  open_rule(tab, "Add up weights")
  open_rule(tab, "Count intervals")
  expect tab.texts(css("#own .tally p")) == ["Not tested yet"] and tab.count(answer) == 0
  expect own_preferences(tab) == ["latest_start"] and tab.is_enabled(button("own", "Undo"))
}

test "earliest finish first is right until there are weights" {
  tab = open_tab("/")
  tab.type("First preference", "earliest finish")
  tab.click("Is it right?")
  expect tab.has_text(answer, "Each pick finishes first")
  open_rule(tab, "Add up weights")
  tab.type("First preference", "earliest finish")
  expect tab.count(answer) == 0
  tab.click("Is it right?")
  expect tab.texts(css("#own .score")) == ["1", "5"]
}

test "the coach needs no weights against most per hour, but does against heaviest" {
  unweighted: List<Text> = ["A, 2 to 11, weight 1", "B, 9 to 14, weight 1", "C, 12 to 22, weight 1"]
  tab = open_tab("/")
  open_rule(tab, "Add up weights")
  tab.type("First preference", "most per hour")
  tab.click("Is it right?")
  expect own_board(tab) == unweighted and tab.has_text(answer, "The board now has a sure loss")
  expect tab.texts(css("#own .score")) == ["1", "2"]
  tab.click(button("own", "Clear"))
  add_preference(tab, "longest")
  tab.click("Is it right?")
  expect own_board(tab) == unweighted

  tab.type("First preference", "heaviest")
  tab.type(css("#preference-1"), "shortest")
  tab.click("Is it right?")
  expect own_preferences(tab) == ["heaviest", "shortest"]
  expect own_board(tab) == ["A, 2 to 10, weight 3", "B, 7 to 16, weight 5", "C, 13 to 21, weight 3"]
}

test "the coach has a sure loss for a rule that passes nearly every random test" {
  tab = resume_own(:count, [], preferences: [:fewest_overlaps, :earliest_finish, :longest])
  tab.click("Is it right?")
  expect own_board(tab).size == 11 and tab.texts(css("#own .score")) == ["3", "4"]
  tab.click("Trim it to its essentials")
  wait(20s)
  expect tab.has_text(css("dialog .kind"), "This is a sure loss")
}

test "until the coach is asked, a right rule looks just like a wrong one that plays the same" {
  tab = resume_own(:count, lettered([(0, 3), (1, 4)]), preferences: [:earliest_start])
  wrong = tab.texts(css("#own .commentary"))[0]
  tab.type("First preference", "earliest finish")
  expect tab.texts(css("#own .commentary")) == [wrong.replace("starts at 0", "ends at 3")]
}
