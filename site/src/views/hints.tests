import test_tabs { css, open_tab, wait }
import ../core/interval { lettered }
import ../core/samples { wrong_rules }
import ./reader {
  add_preference, bench_of, button, labeled, open_rule, own_board, own_preferences, resume_own,
}

with test_tabs

test "the coach gives hints one at a time, and then an answer" {
  tab = open_tab("/")
  open_rule(tab, "Fewest overlaps first")
  for given, request in ["Ask the coach", "Another hint", "Another hint", "Show me one"] {
    expect tab.count(css("#shortcuts .hints p")) == given
    expect tab.texts(css("#shortcuts .score")) == ["4", "4"]
    tab.click(button("shortcuts", request))
  }

  expect tab.texts(css("#shortcuts .score")) == ["3", "4"]
  expect tab.texts(css("#shortcuts .turns li"))[..2] == [
    "Takes D (2 overlaps), which rules out C and E.",
    "Takes A (3 overlaps) on a tie, which rules out B, H and I.",
  ]

  open_rule(tab, "Shortest first")
  expect tab.count(css("#shortcuts .hints p")) == 0
}

test "the keyboard gets each rule's hints and then its board, and asking again changes nothing" {
  set_time_limit(120s)
  tab = open_tab("/")
  for puzzle in wrong_rules {
    bench = bench_of(puzzle)
    open_rule(tab, puzzle.title)
    tab.press_in(button(bench, "Ask the coach"), "enter")
    while tab.count(button(bench, "Another hint")) > 0 { tab.press("enter") }
    expect tab.count(css("#{bench} .hints p")) == if puzzle is :fewest_overlaps { 3 } else { 2 }
    tab.press("enter")
    expect tab.has_text(css("#{bench} .verdict"), "Counterexample!")
    tab.press_in(button(bench, "Show me one"), "enter")
    expect tab.has_text(css("#{bench} .verdict"), "Counterexample!")
    tab.click(button(bench, "Undo"))
    expect tab.is_disabled(button(bench, "Undo"))
  }
}

const answer = css("#own .hints p")

test "only the coach calls a rule right, and changing the rule takes that back" {
  tab = resume_own(:count, lettered([(0, 2), (3, 4), (2, 5)]), preferences: [:latest_start])
  drawn: List<Text> = ["A, 0 to 2", "B, 3 to 4", "C, 2 to 5"]
  tab.click("Run 500 random tests on this rule")
  wait(2s)
  expect tab.texts(css("#own .tally p")) == ["Passed all 500"] and tab.count(answer) == 0
  tab.click("Is it right?")
  expect tab.has_text(
    answer,
    "Yes, on every board, because its swaps never stop. Each pick starts last",
  )
  expect own_board(tab) == drawn and tab.is_disabled(button("own", "Undo"))

  add_preference(tab, "shortest")
  for key in ["shift+tab", "space", "left", "space"] { tab.press(key) }
  expect tab.count(answer) == 0 and tab.texts(css("#own .tally p")) == ["Not tested yet"]
  tab.click("Is it right?")
  expect tab.has_text(answer, "No. The board now has a sure loss")
  expect tab.texts(css("#own .score")) == ["1", "2"]
  tab.click(button("own", "Undo"))
  expect own_board(tab) == drawn and own_preferences(tab) == ["shortest", "latest_start"]
  expect tab.texts(answer) == ["No. Ask again, and I'll put a sure loss on the board."]
}

test "the results and the coach's answer outlast an edit, but not a visit to the other tab" {
  tab = open_tab("/")
  tab.type("First preference", "latest start")
  tab.click("Run 500 random tests on this rule")
  wait(2s)
  tab.click("Is it right?")
  tab.click(labeled("own", "Remove E"))
  expect tab.texts(css("#own .tally p")) == ["Passed all 500"]
  expect tab.has_text(answer, "Yes, on every board")

  open_rule(tab, "Add up weights")
  open_rule(tab, "Count intervals")
  expect tab.texts(css("#own .tally p")) == ["Not tested yet"] and tab.count(answer) == 0
  expect own_preferences(tab) == ["latest_start"] and tab.is_enabled(button("own", "Undo"))
}

test "earliest finish first is right until there are weights" {
  tab = open_tab("/")
  tab.type("First preference", "earliest finish")
  tab.click("Is it right?")
  expect tab.has_text(answer, "Each pick finishes first")
  open_rule(tab, "Add up weights")
  tab.type("First preference", "earliest finish")
  expect tab.count(answer) == 0
  tab.click("Is it right?")
  expect tab.texts(css("#own .score")) == ["1", "5"]
}

test "the coach needs no weights against most per hour, but does against heaviest" {
  unweighted: List<Text> = ["A, 2 to 11, weight 1", "B, 9 to 14, weight 1", "C, 12 to 22, weight 1"]
  tab = open_tab("/")
  open_rule(tab, "Add up weights")
  tab.type("First preference", "most per hour")
  tab.click("Is it right?")
  expect own_board(tab) == unweighted and tab.has_text(answer, "The board now has a sure loss")
  expect tab.texts(css("#own .score")) == ["1", "2"]
  tab.click(button("own", "Clear"))
  add_preference(tab, "longest")
  tab.click("Is it right?")
  expect own_board(tab) == unweighted

  tab.type("First preference", "heaviest")
  tab.type(css("#preference-1"), "shortest")
  tab.click("Is it right?")
  expect own_preferences(tab) == ["heaviest", "shortest"]
  expect own_board(tab) == ["A, 2 to 10, weight 3", "B, 7 to 16, weight 5", "C, 13 to 21, weight 3"]
}

test "the coach has a sure loss for a rule that passes nearly every random test" {
  tab = resume_own(:count, [], preferences: [:fewest_overlaps, :earliest_finish, :longest])
  tab.click("Is it right?")
  expect own_board(tab).size == 11 and tab.texts(css("#own .score")) == ["3", "4"]
  tab.click("Trim it to its essentials")
  wait(20s)
  expect tab.has_text(css("dialog .kind"), "This is a sure loss")
}

test "until the coach is asked, a right rule looks just like a wrong one that plays the same" {
  tab = resume_own(:count, lettered([(0, 3), (1, 4)]), preferences: [:earliest_start])
  wrong = tab.texts(css("#own .commentary"))[0]
  tab.type("First preference", "earliest finish")
  expect tab.texts(css("#own .commentary")) == [wrong.replace("starts at 0", "ends at 3")]
}
