import test_tabs { BrowserTab, becomes_true, css, open_tab, wait }
import ./views/reader { break_earliest_start, button }

with test_tabs

test "the page opens on the task and the first rule" {
  tab = open_tab("/")
  expect tab.texts(css("h1")) == ["Break the Greedy Rule"]
  expect tab.has_text(css("#shortcuts [aria-selected=true]"), "Earliest start first")
}

test "a small phone has no sideways scrolling" {
  tab = open_tab("/")
  tab.resize(340, 640)
  break_earliest_start(tab)
  tab.click("Run 500 random tests")
  wait(2s)
  expect not tab.overflows_horizontally(css("html"))
  tab.click("Trim it to its essentials")
  expect not tab.overflows_horizontally(css("dialog"))
}

fn distance_from_top(tab: BrowserTab, id: Str) -> F64 { tab.bounding_box(css("#{id}")).y.abs() }

fn break_with_help(tab: BrowserTab, bench: Str) {
  for _ in 0..4 { tab.click(css("#{bench} .hints button")) }
  tab.click(button(bench, "Trim it to its essentials"))
  tab.click("Carry on")
  wait(1s)
}

test "the page's own buttons lead a reader from the first rule to a full notebook" {
  set_time_limit(120s)
  tab = open_tab("/")
  for _ in 0..3 { break_with_help(tab, "shortcuts") }
  for request in ["Ask the coach", "Another hint", "I can't break it"] {
    tab.click(button("shortcuts", request))
  }

  expect becomes_true(5s, () => distance_from_top(tab, "testing") < 50.0)
  tab.click("Pick for me")
  tab.click("On to the proof")
  expect becomes_true(5s, () => distance_from_top(tab, "proof") < 50.0)
  for _ in 0..3 { break_with_help(tab, "weights") }
  expect becomes_true(5s, () => distance_from_top(tab, "remedy") < 50.0)
  expect tab.has_text(css(".tally-line"), "You've broken 6 of the 6 wrong rules. Brawo!")
  expect tab.texts(css("[role=tab] span")) == ["Earliest finish first"]
}

test "nothing that a reader does at random breaks the page" {
  set_time_limit(120s)
  tab = open_tab("/")
  tab.run_random_steps(80)
  expect tab.count(css("h1")) == 1
}
