import test_tabs { css, open_tab, wait }
import ./views/reader { break_earliest_start, button, open_rule }

with test_tabs

test "the page opens on the task and the first rule" {
  tab = open_tab("/")
  expect tab.texts(css("h1")) == ["Break the Greedy Rule"]
  expect tab.has_text(css("#shortcuts [aria-selected=true]"), "Earliest start first")
}

test "a small phone has no sideways scrolling" {
  tab = open_tab("/")
  tab.resize(340, 640)
  break_earliest_start(tab)
  tab.click("Run 500 random tests")
  wait(2s)
  expect not tab.overflows_horizontally(css("html"))
  tab.click("Trim it to its essentials")
  expect not tab.overflows_horizontally(css("dialog"))
}
