import test_tabs { css, in_row, open_tab }
import ./reader { break_earliest_start }

with test_tabs

test "each counterexample is trimmed into the notebook, and copies as a test" {
  tab = open_tab("/")
  expect tab.has_text(css(".tally-line"), "You've broken 0 of the 6")
  break_earliest_start(tab)
  tab.click("Make B heavier")
  expect tab.has_text(css(".tally-line"), "You've broken 2 of the 6")
  expect tab.texts(css(".exhibit .kept")) == ["B", "A", "C", "A 1", "B 2"]
  tab.click(in_row("Earliest start first", "Copy as test input"))
  expect tab.copied() == "3\n1 2\n0 3\n2 3\n"
  tab.click(in_row("Earliest finish, with weights", "Copy as test input"))
  expect tab.copied() == "2\n0 1 1\n0 2 2\n"
}

test "a rule that's still standing leads back to its board" {
  tab = open_tab("/")
  tab.click(in_row("Heaviest first", "Go and break it"))
  tab.click(in_row("Shortest first", "Go and break it"))
  expect tab.texts(css("[aria-selected=true] span")) == ["Shortest first", "Heaviest first"]
}
