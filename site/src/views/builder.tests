import test_tabs { css, open_tab }
import ../core/interval { lettered }
import ./reader {
  add_preference, button, labeled, open_rule, own_board, own_preferences, piece, resume_own,
}

with test_tabs

test "changing the rule leaves the board alone, and judges it again at once" {
  tab = resume_own(:count, lettered([(0, 3), (2, 4), (3, 5)]))
  tab.type("First preference", "shortest")
  expect tab.texts(css("#own .turns li"))
    == ["Takes B (2 hours) on a tie, which rules out A and C."]
  tab.click("Trim it to its essentials")
  expect tab.has_text(css("dialog .kind"), "This case loses by a tie.")
  tab.click("Close")

  add_preference(tab, "latest start")
  expect tab.texts(css("#own .turns li"))
    == ["Takes C (2 hours, starts at 3), which rules out B.", "Takes A (3 hours, starts at 0)."]
  expect tab.has_text(css("#own .verdict"), "The rule holds here")

  tab.type("Second preference", "earliest start")
  expect tab.texts(css("#own .score")) == ["1", "2"]
  tab.click("Trim it to its essentials")
  expect tab.has_text(css("dialog .kind"), "This is a sure loss")
    and not tab.is_visible("Cuts made")
  tab.click("Close")
  expect own_board(tab) == ["A, 0 to 3", "B, 2 to 4", "C, 3 to 5"]
  expect tab.is_disabled(button("own", "Undo"))
}

test "a third preference has to be on another measure, and there's no fourth" {
  intervals = lettered([(0, 2), (1, 4), (3, 5), (6, 9), (7, 8)])
  tab = resume_own(:count, intervals, preferences: [:most_overlaps, :shortest])
  expect tab.texts(css("#own .lane-rule .bar")) == ["B", "E"]
  expect tab.texts(css("#own .score")) == ["2", "3"]
  tab.click("Add a preference")
  expect tab.texts(css("[role=menuitem]"))
    == ["earliest start", "latest start", "earliest finish", "latest finish"]
  tab.click(css("[role=menuitem]", text: "latest finish"))
  expect tab.count(css("#preference-2 option")) == 4 and not tab.is_visible("Add a preference")
}

test "each tab has its own rule, which outlasts a reload and isn't touched by Undo or Redo" {
  tab = open_tab("/")
  tab.click(labeled("own", "Remove E"))
  tab.type("First preference", "latest finish")
  for (tool, size) in [("Undo", 5), ("Redo", 4), ("Reset", 5)] {
    tab.click(button("own", tool))
    expect own_board(tab).size == size and own_preferences(tab) == ["latest_finish"]
  }

  open_rule(tab, "Add up weights")
  add_preference(tab, "most per hour")
  tab.reload()
  expect own_preferences(tab) == ["latest_finish"]
  open_rule(tab, "Add up weights")
  expect own_preferences(tab) == ["longest", "best_rate"]
}

test "the keyboard can add, change, move and remove a preference, and never loses its place" {
  tab = open_tab("/")
  expect not tab.is_visible("Remove longest")
  tab.press_in("Add a preference", "enter")
  tab.press("enter")
  expect tab.is_focused("Second preference")
  tab.type("Second preference", "latest finish")
  expect own_preferences(tab) == ["longest", "latest_finish"]
    and tab.is_focused("Second preference")

  for key in ["shift+tab", "space", "left", "space"] { tab.press(key) }
  expect own_preferences(tab) == ["latest_finish", "longest"]
  tab.press("tab")
  expect tab.is_focused("First preference")
  tab.press_in("Remove longest", "enter")
  expect own_preferences(tab) == ["latest_finish"] and tab.is_focused("First preference")
}

test "on a phone, where the preferences are stacked, a finger or a key can still move one" {
  tab = resume_own(:weight, [], preferences: [:fewest_overlaps, :earliest_finish, :best_rate])
  tab.resize(375, 700)
  expect not tab.overflows_horizontally(css("html"))
  tab.focus("Third preference")
  for key in ["shift+tab", "space", "up", "space"] { tab.press(key) }
  expect own_preferences(tab) == ["fewest_overlaps", "best_rate", "earliest_finish"]

  for name in ["fewest overlaps", "most per hour"] {
    tab.tap(css("#own li button:not(.ghost)[aria-label*='{name}']"))
  }

  expect own_preferences(tab) == ["best_rate", "fewest_overlaps", "earliest_finish"]
}
