import test_tabs { BrowserTab, css, open_tab, wait }
import ./reader { button, hours, labeled, open_rule, piece }

with test_tabs

test "each rule shows its picks, its score and its reasons" {
  tab = open_tab("/")
  expect tab.texts(css("#shortcuts .lane-rule .bar")) == ["A", "C", "D", "F"]
  expect tab.texts(css("#shortcuts .score")) == ["4", "4"]
  open_rule(tab, "Shortest first")
  expect tab.texts(css("#shortcuts .lane-rule .bar")) == ["B", "C", "E"]
  expect tab.texts(css("#shortcuts .turns li")) == [
    "Takes B (3 hours), which rules out A.",
    "Takes E (4 hours), which rules out D and F.",
    "Takes C (6 hours).",
  ]
  expect tab.has_text(css("#shortcuts .verdict"), "It scores 3, and nothing scores more.")
}

test "one extra unit of weight breaks earliest finish first" {
  tab = open_tab("/")
  expect tab.texts(css("#weights .score")) == ["4", "4"]
  tab.click("Make B heavier")
  expect tab.texts(css("#weights .score")) == ["4", "5"]
  expect tab.texts(css("[role=tab] s")) == ["Earliest finish, with weights"]
  tab.click("Trim it to its essentials")
  wait(20s)
  expect tab.texts(css("dialog .kept")) == ["A 1", "B 2"]
}

test "weights stay from 1 to 9, and only where the puzzle has them" {
  tab = open_tab("/")
  tab.press_in(piece("B", "weights"), "down")
  expect tab.is_disabled("Make B lighter")
  for _ in 0..10 { tab.press("up") }
  expect hours(tab, "B", "weights") == "B, 1 to 6, weight 9" and tab.is_disabled("Make B heavier")
  tab.click("Make B lighter")
  expect tab.texts(css("#weights .score")) == ["4", "11"]
  tab.press_in(piece("B"), "up")
  expect tab.is_disabled(button("shortcuts", "Undo"))
}

test "weights start from the proof's board, and leave that board alone" {
  tab = open_tab("/")
  open_rule(tab, "Earliest finish first")
  tab.click(labeled("shortcuts", "Remove J"))
  expect tab.count(css("#weights .piece")) == 9
  tab.click(labeled("weights", "Remove A"))
  expect tab.count(css("#shortcuts .piece")) == 9
  tab.click(button("weights", "Reset"))
  expect tab.count(css("#weights .piece")) == 9
}

fn weighted_letters(tab: BrowserTab) -> Text { tab.texts(css("#weights .editor .bar b")).join("") }

test "the weighted board doesn't follow the proof's again after Undo or Reset" {
  tab = open_tab("/")
  tab.click(labeled("weights", "Remove A"))
  tab.click(button("weights", "Undo"))
  open_rule(tab, "Earliest finish first")
  tab.click(labeled("shortcuts", "Remove J"))
  expect weighted_letters(tab) == "ABCDEFGHIJ"
  tab.click(button("weights", "Reset"))
  expect weighted_letters(tab) == "ABCDEFGHI"
  tab.click(labeled("shortcuts", "Remove I"))
  expect weighted_letters(tab) == "ABCDEFGHI"
}
