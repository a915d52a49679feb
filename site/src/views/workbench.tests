import test_tabs { css, open_tab }

with test_tabs

test "each rule shows its picks, its score and its reasons" {
  tab = open_tab("/")
  expect tab.texts(css("#shortcuts .lane-rule .bar")) == ["A", "C", "D", "F"]
  expect tab.texts(css("#shortcuts .score")) == ["4", "4"]
  tab.click(css("[role=tab]", showing: "Shortest first"))
  expect tab.texts(css("#shortcuts .lane-rule .bar")) == ["B", "C", "E"]
  expect tab.texts(css("#shortcuts .turns li"))
    == ["Takes B, which rules out A.", "Takes E, which rules out D and F.", "Takes C."]
  expect tab.has_text(css("#shortcuts .verdict"), "It scores 3, and nothing scores more.")
}
