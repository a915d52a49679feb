import test_tabs { css, open_tab }

test "the page opens on the task and the first rule" with test_tabs {
  tab = open_tab("/")
  expect tab.texts(css("h1")) == ["Break the Greedy Rule"]
  expect tab.has_text(css("#shortcuts [aria-selected=true]"), "Earliest start first")
}
