import test_tabs { css, open_tab }
import ./reader { button, open_rule }

test "the coach gives hints one at a time, and then an answer" with test_tabs {
  tab = open_tab("/")
  open_rule(tab, "Fewest overlaps first")
  for given, request in ["Ask the coach", "Another hint", "Another hint", "Show me one"] {
    expect tab.count(css("#shortcuts .hints p")) == given
    expect tab.texts(css("#shortcuts .score")) == ["4", "4"]
    tab.click(button("shortcuts", request))
  }

  expect tab.texts(css("#shortcuts .score")) == ["3", "4"]
  expect tab.texts(css("#shortcuts .turns li"))[..2] == [
    "Takes D (2 overlaps), which rules out C and E.",
    "Takes A (3 overlaps) on a tie, which rules out B, H and I.",
  ]

  open_rule(tab, "Shortest first")
  expect tab.count(css("#shortcuts .hints p")) == 0
}
