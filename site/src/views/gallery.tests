import test_tabs { BrowserTab, css, in_row, open_tab }
import ../core/interval { lettered, weighted }
import ./reader { break_earliest_start, button, piece, resume_own, track }

with test_tabs

test "each counterexample is trimmed into the notebook, and copies as a test" {
  tab = open_tab("/")
  expect tab.has_text(css(".tally-line"), "You've broken 0 of the 6")
  break_earliest_start(tab)
  tab.click("Make B heavier")
  expect tab.has_text(css(".tally-line"), "You've broken 2 of the 6")
  expect tab.texts(css(".exhibit .kept")) == ["B", "A", "C", "A 1", "B 2"]
  tab.click(in_row("Earliest start first", "Copy as test input"))
  expect tab.copied() == "3\n1 2\n0 3\n2 3\n"
  tab.click(in_row("Earliest finish, with weights", "Copy as test input"))
  expect tab.copied() == "2\n0 1 1\n0 2 2\n"
}

test "a rule that's still standing leads back to its board" {
  tab = open_tab("/")
  tab.click(in_row("Heaviest first", "Go and break it"))
  tab.click(in_row("Shortest first", "Go and break it"))
  expect tab.texts(css("[aria-selected=true] span")) == ["Shortest first", "Heaviest first"]
}

const keep = "Keep it in my notebook"
const shortest = "Count intervals: shortest first"

fn copied_entry(tab: BrowserTab, title: Str) -> Text? {
  tab.press_in(in_row(title, "Copy as test input"), "enter")
  tab.copied()
}

fn entries(tab: BrowserTab) -> List<Text> { tab.texts(css(".entry h3")) }

fn keep_the_coachs(tab: BrowserTab, preference: Str) {
  tab.type("First preference", preference)
  tab.press_in("Is it right?", "enter")
  tab.press_in(keep, "enter")
}

test "a rule of your own is only kept when you ask, and then shows trimmed, with its weights" {
  tab = resume_own(:weight, weighted([(0, 2, 5), (1, 3, 2), (4, 6, 1)]), preferences: [
    :latest_start,
  ])
  expect entries(tab).is_empty()
  tab.click(keep)
  expect copied_entry(tab, "Add up weights: latest start first") == "2\n0 2 2\n1 2 1\n"
  expect tab.texts(css(".entry .kept")) == ["A 2", "B 1"]
  expect tab.has_text(css(".entry .kind"), "This is a sure loss")
}

test "an entry strikes out none of the page's rules, and outlasts whatever else is done" {
  tab = resume_own(:count, lettered([(0, 3), (2, 4), (3, 5)]), preferences: [:shortest])
  tab.click(keep)
  expect tab.count(css("[role=tab] s")) == 0
  expect tab.has_text(css(".tally-line"), "You've broken 0 of the 6")
  tab.press_in(piece("C", "own"), "shift+right")
  tab.type("First preference", "longest")
  tab.press_in("Is it right?", "enter")
  tab.press_in(button("own", "Undo"), "enter")
  tab.reload()
  expect entries(tab) == [shortest] and copied_entry(tab, shortest) == "3\n0 3\n2 4\n3 5\n"
  expect tab.has_text(css(".entry .kind"), "This case loses by a tie.")
}

test "a seventh rule is refused until one is removed, but one of the six can be replaced" {
  set_time_limit(120s)
  tab = resume_own(:count, lettered([(0, 3), (2, 4), (3, 5)]), preferences: [:shortest])
  tab.click(keep)
  for preference in [
    "longest", "earliest start", "latest finish", "most overlaps", "fewest overlaps",
  ] {
    keep_the_coachs(tab, preference)
  }

  six = entries(tab)
  tab.press_in("Add up weights", "enter")
  keep_the_coachs(tab, "shortest")
  expect six.size == 6 and entries(tab) == six
  expect tab.is_visible(
    "Your notebook only has room for 6 rules of your own. Remove one to keep this."
  )

  tab.press_in("Count intervals", "enter")
  keep_the_coachs(tab, "shortest")
  expect entries(tab) == six and copied_entry(tab, shortest) == "3\n0 3\n2 4\n3 6\n"

  tab.press_in("Remove {shortest}", "enter")
  expect tab.is_focused(css("#notebook .own"))
  tab.press_in("Add up weights", "enter")
  tab.press_in(keep, "enter")
  expect entries(tab) == six[1..] + ["Add up weights: shortest first"]
}

test "entries that are kept in two tabs of the browser show in both" {
  (one, other) = (open_tab("/"), open_tab("/"))
  keep_the_coachs(one, "shortest")
  keep_the_coachs(other, "longest")
  for tab in [one, other] {
    expect entries(tab) == [shortest, "Count intervals: longest first"]
  }
}

test "a counterexample that a drag is only passing through can't be kept" {
  tab = resume_own(:count, lettered([(0, 4), (12, 20), (6, 10)]))
  hour = tab.bounding_box(track("B", "own")).width / 24.0
  tab.finger_down(track("B", "own"), 16.0 * hour, 15.0)
  tab.finger_move(track("B", "own"), 5.0 * hour, 15.0)
  tab.press_in(keep, "enter")
  expect entries(tab).is_empty() and tab.is_visible("Finish your drag first.")
  tab.finger_up()
  tab.press_in(keep, "enter")
  expect entries(tab) == ["Count intervals: longest first"]
}
