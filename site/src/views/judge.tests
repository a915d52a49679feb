import test_tabs { BrowserTab, css, open_tab, wait }

with test_tabs

fn count_squares(tab: BrowserTab, rule: Str, verdict: Str) -> Int {
  path = tab.attribute(css(".tally[aria-label='{rule}'] .{verdict}"), "d") else ""
  path.bytes.count(byte => byte == 'M')
}

test "a round has a square for each test, however often its button is pressed" {
  tab = open_tab("/")
  tab.click("Run 500 random tests")
  tab.click("Run 500 random tests")
  wait(2s)
  failed = count_squares(tab, "Shortest first", "failed")
  expect failed > 0 and failed + count_squares(tab, "Shortest first", "passed") == 500
  expect tab.texts(css(".tally p"))[1] == "Wrong on {failed} of 500"

  tab.click("Run 500 random tests")
  wait(2s)
  expect tab.texts(css(".tally p"))[3] == "Passed all 1,000"
  expect count_squares(tab, "Earliest finish first", "passed") == 500
}

test "a failing board opens under its own rule" {
  tab = open_tab("/")
  tab.click("Run 500 random tests")
  wait(2s)
  tab.click(css(".tally[aria-label='Shortest first'] button"))
  expect tab.texts(css("#shortcuts [aria-selected=true] s")) == ["Shortest first"]
  expect tab.count(css("#shortcuts .piece")) == 12 and tab.is_visible("Counterexample!")
}

test "the keyboard goes along to a failing board, and Ctrl+Z puts the reader's own back" {
  tab = open_tab("/")
  tab.click("Run 500 random tests")
  wait(2s)
  tab.press_in(css(".tally[aria-label='Shortest first'] button"), "enter")
  tab.press("ctrl+z")
  expect tab.count(css("#shortcuts .piece")) == 6
  tab.press("tab")
  expect tab.is_focused(css("#shortcuts [aria-selected=true]"))
}
