import test_tabs { BrowserTab, css, open_tab, wait }
import ./reader { add_preference, open_rule, own_board, own_preferences }

with test_tabs

fn count_squares(tab: BrowserTab, rule: Str, verdict: Str) -> Int {
  path = tab.attribute(css(".tally[aria-label='{rule}'] .{verdict}"), "d") else ""
  path.bytes.count(byte => byte == 'M')
}

test "a round has a square for each test, however often its button is pressed" {
  tab = open_tab("/")
  tab.click("Run 500 random tests")
  tab.click("Run 500 random tests")
  wait(2s)
  failed = count_squares(tab, "Shortest first", "failed")
  expect failed > 0 and failed + count_squares(tab, "Shortest first", "passed") == 500
  expect tab.texts(css(".tally p"))[1] == "Wrong on {failed} of 500"

  tab.click("Run 500 random tests")
  wait(2s)
  expect tab.texts(css(".tally p"))[3] == "Passed all 1,000"
  expect count_squares(tab, "Earliest finish first", "passed") == 500
}

test "a failing board opens under its own rule" {
  tab = open_tab("/")
  tab.click("Run 500 random tests")
  wait(2s)
  tab.click(css(".tally[aria-label='Shortest first'] button"))
  expect tab.texts(css("#shortcuts [aria-selected=true] s")) == ["Shortest first"]
  expect tab.count(css("#shortcuts .piece")) == 12 and tab.is_visible("Counterexample!")
}

test "the keyboard goes along to a failing board, and Ctrl+Z puts the reader's own back" {
  tab = open_tab("/")
  tab.click("Run 500 random tests")
  wait(2s)
  tab.press_in(css(".tally[aria-label='Shortest first'] button"), "enter")
  tab.press("ctrl+z")
  expect tab.count(css("#shortcuts .piece")) == 6
  tab.press("tab")
  expect tab.is_focused(css("#shortcuts [aria-selected=true]"))
}

const run_own = "Run 500 random tests on this rule"

test "a rule of your own is tested with weights only in that tab, and a failing board opens there" {
  tab = open_tab("/")
  tab.type("First preference", "latest start")
  tab.click(run_own)
  wait(2s)
  expect tab.texts(css("#own .tally p")) == ["Passed all 500"]

  open_rule(tab, "Add up weights")
  tab.type("First preference", "latest start")
  expect tab.texts(css("#own .tally p")) == ["Not tested yet"]
  tab.click(run_own)
  wait(2s)
  failed = count_squares(tab, "Add up weights: latest start first", "failed")
  expect failed > 0 and tab.texts(css("#own .tally p")) == ["Wrong on {failed} of 500"]
  tab.press_in("Open a failing board", "enter")
  expect own_board(tab).size == 12 and tab.has_text(css("#own .verdict"), "Counterexample!")
  expect tab.texts(css("#own .tally p")) == ["Wrong on {failed} of 500"]
  tab.press("ctrl+z")
  expect own_board(tab).size == 5 and own_preferences(tab) == ["latest_start"]
}

test "changing the rule clears the results, even during a run or from another tab" {
  (tab, other) = (open_tab("/"), open_tab("/"))
  tab.click(run_own)
  wait(each(300ms, 2s))
  expect tab.has_text(css("#own .tally p"), "Wrong on")
  add_preference(each(tab, other), "latest start")
  expect tab.texts(css("#own .tally p")) == ["Not tested yet"]

  // Going back to the first rule doesn't bring back its run.
  tab.click("Remove latest start")
  wait(2s)
  expect tab.texts(css("#own .tally p")) == ["Not tested yet"]
  tab.click(run_own)
  wait(2s)
  expect tab.texts(css("#own .tally p"))[0].ends_with(" of 500")
}
