import test_tabs { css, open_tab }
import ../core/samples { wrong_rules }
import ./reader { bench_of, button, open_rule }

with test_tabs

test "the coach gives hints one at a time, and then an answer" {
  tab = open_tab("/")
  open_rule(tab, "Fewest overlaps first")
  for given, request in ["Ask the coach", "Another hint", "Another hint", "Show me one"] {
    expect tab.count(css("#shortcuts .hints p")) == given
    expect tab.texts(css("#shortcuts .score")) == ["4", "4"]
    tab.click(button("shortcuts", request))
  }

  expect tab.texts(css("#shortcuts .score")) == ["3", "4"]
  expect tab.texts(css("#shortcuts .turns li"))[..2] == [
    "Takes D (2 overlaps), which rules out C and E.",
    "Takes A (3 overlaps) on a tie, which rules out B, H and I.",
  ]

  open_rule(tab, "Shortest first")
  expect tab.count(css("#shortcuts .hints p")) == 0
}

test "the keyboard gets each rule's hints and then its board, and asking again changes nothing" {
  set_time_limit(120s)
  tab = open_tab("/")
  for puzzle in wrong_rules {
    bench = bench_of(puzzle)
    open_rule(tab, puzzle.title)
    tab.press_in(button(bench, "Ask the coach"), "enter")
    while tab.count(button(bench, "Another hint")) > 0 { tab.press("enter") }
    expect tab.count(css("#{bench} .hints p")) == if puzzle is :fewest_overlaps { 3 } else { 2 }
    tab.press("enter")
    expect tab.has_text(css("#{bench} .verdict"), "Counterexample!")
    tab.press_in(button(bench, "Show me one"), "enter")
    expect tab.has_text(css("#{bench} .verdict"), "Counterexample!")
    tab.click(button(bench, "Undo"))
    expect tab.is_disabled(button(bench, "Undo"))
  }
}
