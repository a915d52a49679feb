import test_tabs { BrowserTab, css, in_row, open_tab, wait }
import ../core/interval { lettered, weighted }
import ./reader {
  add_preference, break_earliest_start, button, copied_test, open_rule, own_board, piece,
  resume_own, show_me_one, track,
}

with test_tabs

test "each counterexample is trimmed into the notebook, and copies as a test" {
  tab = open_tab("/")
  expect tab.has_text(css(".tally-line"), "You've broken 0 of the 6")
  break_earliest_start(tab)
  tab.click("Make B heavier")
  expect tab.has_text(css(".tally-line"), "You've broken 2 of the 6")
  expect tab.texts(css(".exhibit .kept")) == ["B", "A", "C", "A 1", "B 2"]
  tab.click(in_row("Earliest start first", "Copy as test input"))
  expect tab.copied() == "3\n1 2\n0 3\n2 3\n"
  tab.click(in_row("Earliest finish, with weights", "Copy as test input"))
  expect tab.copied() == "2\n0 1 1\n0 2 2\n"
}

test "a rule that's still standing leads back to its board" {
  tab = open_tab("/")
  tab.click(in_row("Heaviest first", "Go and break it"))
  tab.click(in_row("Shortest first", "Go and break it"))
  expect tab.texts(css("[aria-selected=true] span")) == ["Shortest first", "Heaviest first"]
}

const keep = "Keep it in my notebook"
const shortest = "Count intervals: shortest first"

fn entries(tab: BrowserTab) -> List<Text> { tab.texts(css(".entry h3")) }

fn keep_the_coachs(tab: BrowserTab, preference: Str) {
  tab.type("First preference", preference)
  tab.press_in("Is it right?", "enter")
  tab.press_in(keep, "enter")
}

test "a rule of your own is only kept when you ask, and then shows trimmed, with its weights" {
  tab = resume_own(:weight, weighted([(0, 2, 5), (1, 3, 2), (4, 6, 1)]), preferences: [
    :latest_start,
  ])
  expect entries(tab).is_empty()
  tab.click(keep)
  expect copied_test(tab, "Add up weights: latest start first") == "2\n0 2 2\n1 2 1\n"
  expect tab.texts(css(".entry .kept")) == ["A 2", "B 1"]
  expect tab.has_text(css(".entry .kind"), "This is a sure loss")
}

test "an entry strikes out none of the page's rules, and outlasts whatever else is done" {
  tab = resume_own(:count, lettered([(0, 3), (2, 4), (3, 5)]), preferences: [:shortest])
  tab.click(keep)
  expect tab.count(css("[role=tab] s")) == 0
  expect tab.has_text(css(".tally-line"), "You've broken 0 of the 6")
  tab.press_in(piece("C", "own"), "shift+right")
  tab.type("First preference", "longest")
  tab.press_in("Is it right?", "enter")
  tab.press_in(button("own", "Undo"), "enter")
  tab.reload()
  expect entries(tab) == [shortest] and copied_test(tab, shortest) == "3\n0 3\n2 4\n3 5\n"
  expect tab.has_text(css(".entry .kind"), "This case loses by a tie.")
}

test "a seventh rule is refused until one is removed, but one of the six can be replaced" {
  set_time_limit(120s)
  tab = resume_own(:count, lettered([(0, 3), (2, 4), (3, 5)]), preferences: [:shortest])
  tab.click(keep)
  for preference in [
    "longest", "earliest start", "latest finish", "most overlaps", "fewest overlaps",
  ] {
    keep_the_coachs(tab, preference)
  }

  six = entries(tab)
  tab.press_in("Add up weights", "enter")
  keep_the_coachs(tab, "shortest")
  expect six.size == 6 and entries(tab) == six
  expect tab.is_visible(
    "Your notebook only has room for 6 rules of your own. Remove one to keep this."
  )

  tab.press_in("Count intervals", "enter")
  keep_the_coachs(tab, "shortest")
  expect entries(tab) == six and copied_test(tab, shortest) == "3\n0 3\n2 4\n3 6\n"

  tab.press_in("Remove {shortest}", "enter")
  expect tab.is_focused(css("#notebook .own"))
  tab.press_in("Add up weights", "enter")
  tab.press_in(keep, "enter")
  expect entries(tab) == six[1..] + ["Add up weights: shortest first"]
}

test "keeping a rule again replaces its entry in place, and says so" {
  tab = open_tab("/")
  tab.click("Is it right?")
  tab.click(keep)
  add_preference(tab, "earliest finish")
  tab.click(keep)
  tab.click("Remove earliest finish")
  replaced = "It has replaced this rule's entry in your notebook."
  expect not tab.is_visible(replaced)
  tab.click(keep)
  expect tab.is_visible(replaced)
  expect entries(tab)
    == ["Count intervals: longest first", "Count intervals: longest first, then earliest finish"]
  expect tab.has_text(css("#notebook .own"), "There's room for 6, and you've kept 2.")
}

test "entries that are kept in two tabs of the browser show in both" {
  (one, other) = (open_tab("/"), open_tab("/"))
  keep_the_coachs(one, "shortest")
  keep_the_coachs(other, "longest")
  for tab in [one, other] {
    expect entries(tab) == [shortest, "Count intervals: longest first"]
  }
}

test "a counterexample that a drag is only passing through can't be kept" {
  tab = resume_own(:count, lettered([(0, 4), (12, 20), (6, 10)]))
  hour = tab.bounding_box(track("B", "own")).width / 24.0
  tab.finger_down(track("B", "own"), 16.0 * hour, 15.0)
  tab.finger_move(track("B", "own"), 5.0 * hour, 15.0)
  tab.press_in(keep, "enter")
  expect entries(tab).is_empty() and tab.is_visible("Finish your drag first.")
  tab.finger_up()
  tab.press_in(keep, "enter")
  expect entries(tab) == ["Count intervals: longest first"]
}

const checkbox = "Leave gaps"

const touching =
  "Intervals touch in this case. The page found no way to leave gaps and keep the loss."

// The intervals that are drawn in the rows of this figure, by letter.
fn pictured(tab: BrowserTab, figure: Str = ".exhibit") -> List<Text> {
  List
    .filled_by(tab.count(css("{figure} .kept")), row => {
      tab.attribute(css("{figure} .kept:nth-child({row + 1}) .bar"), "aria-label") else ""
    })
    .sorted()
}

fn saved_work(tab: BrowserTab) -> List<(Text, Text?)> {
  tab.stored_keys(:local).map(key => (key, tab.stored(:local, key)))
}

test "gaps show in the picture and in what's copied, until the box is unticked" {
  title = "Earliest start first"
  tab = open_tab("/")
  open_rule(tab, title)
  show_me_one(tab)
  saved = saved_work(tab)
  expect saved.size == 1 and pictured(tab) == ["A, 1 to 2", "B, 0 to 3", "C, 2 to 3"]

  tab.press_in(checkbox, "space")
  expect pictured(tab) == ["A, 1 to 2", "B, 0 to 4", "C, 3 to 4"]
  expect tab.texts(css(".exhibit .axis span")) == ["0", "1", "2", "3", "4"]
  expect copied_test(tab, title) == "3\n1 2\n0 4\n3 4\n" and saved_work(tab) == saved

  tab.press_in(checkbox, "space")
  expect pictured(tab) == ["A, 1 to 2", "B, 0 to 3", "C, 2 to 3"]
  expect copied_test(tab, title) == "3\n1 2\n0 3\n2 3\n" and saved_work(tab) == saved
}

test "a case that's found later gets gaps too, but its trimming doesn't, and a reload unticks the box" {
  title = "Heaviest first"
  tab = open_tab("/")
  expect not tab.is_checked(checkbox)
  tab.click(checkbox)
  open_rule(tab, title)
  show_me_one(tab, bench: "weights")
  expect tab.is_checked(checkbox) and copied_test(tab, title) == "3\n0 1 2\n0 3 3\n2 3 2\n"

  tab.press_in(button("weights", "Trim it to its essentials"), "enter")
  wait(30s)
  expect tab.count(css("dialog .kind")) == 1
  for bar in ["A, 0 to 1, weight 2", "B, 0 to 2, weight 3", "C, 1 to 2, weight 2"] {
    expect tab.count(css("dialog .kept [aria-label='{bar}']")) == 1
  }

  tab.reload()
  expect not tab.is_checked(checkbox) and copied_test(tab, title) == "3\n0 1 2\n0 2 3\n1 2 2\n"
}

test "a case whose intervals only share a start is the same with gaps, and says nothing of touching" {
  title = "Earliest finish, with weights"
  tab = open_tab("/")
  open_rule(tab, title)
  show_me_one(tab, bench: "weights")
  expect copied_test(tab, title) == "2\n0 1 1\n0 2 2\n"
  tab.click(checkbox)
  expect copied_test(tab, title) == "2\n0 1 1\n0 2 2\n"
  expect not tab.has_text(css(".exhibit.leaf"), "touch")
}

test "shortest first still loses on its card, with the hours that its gap calls for" {
  title = "Shortest first"
  tab = open_tab("/")
  open_rule(tab, title)
  show_me_one(tab)
  tab.click(checkbox)
  expect pictured(tab) == ["D, 0 to 4", "E, 3 to 6", "F, 5 to 9"]
  expect copied_test(tab, title) == "3\n0 4\n3 6\n5 9\n"
  expect tab.texts(css(".exhibit .score")) == ["1", "2"]
  expect tab.has_text(css(".exhibit .kind"), "This is a sure loss") and not tab.is_visible(touching)
}

test "an entry gets gaps, and its board, its Undo and what's saved are left alone" {
  tab = resume_own(:count, lettered([(0, 1), (0, 2), (1, 3)]), preferences: [:latest_finish])
  tab.press_in(piece("C", "own"), "shift+left")
  tab.click(keep)
  saved = saved_work(tab)
  tab.click(checkbox)
  expect pictured(tab) == ["A, 0 to 1", "B, 0 to 3", "C, 2 to 3"]
  expect copied_test(tab, "Count intervals: latest finish first") == "3\n0 1\n0 3\n2 3\n"
  expect own_board(tab) == ["A, 0 to 1", "B, 0 to 2", "C, 1 to 2"] and saved_work(tab) == saved

  tab.press_in(button("own", "Undo"), "enter")
  expect own_board(tab) == ["A, 0 to 1", "B, 0 to 2", "C, 1 to 3"]
  expect tab.is_disabled(button("own", "Undo")) and tab.is_checked(checkbox)
}

test "a case with five gaps fits a phone, where a tap ticks the box" {
  set_time_limit(120s)
  board = lettered([(0, 1), (0, 2), (1, 3), (2, 4), (3, 5), (5, 7), (0, 2), (0, 2), (4, 6), (4, 7)])
  tab = resume_own(:count, board, preferences: [:fewest_overlaps, :earliest_finish])
  tab.resize(375, 700)
  tab.press_in(keep, "enter")
  tab.tap(checkbox)
  wait(1s)
  expect pictured(tab) == [
    "A, 0 to 1", "B, 0 to 3", "C, 2 to 5", "D, 4 to 7", "E, 6 to 9", "F, 10 to 12", "G, 0 to 3",
    "H, 0 to 3", "I, 8 to 11", "J, 8 to 12",
  ]
  expect not tab.overflows_horizontally(css("html"))
    and not tab.overflows_horizontally(css(".entry"))
}

test "a case with no room for its gaps is shown and copied as it was, and its card says so" {
  title = "Count intervals: fewest overlaps first, then shortest"
  board =
    lettered([(0, 4), (8, 11), (10, 12), (11, 14), (14, 17), (1, 9), (3, 8), (15, 19), (12, 17)])
  tab = resume_own(:count, board, preferences: [:fewest_overlaps, :shortest])
  tab.click(keep)
  picture = pictured(tab)
  expect picture.size == 9 and not tab.is_visible(touching)

  tab.click(checkbox)
  expect pictured(tab) == picture and tab.texts(css(".entry .touching")) == [touching]
  expect copied_test(tab, title) == "9\n0 4\n8 11\n10 12\n11 14\n14 17\n1 9\n3 8\n15 19\n12 17\n"
  tab.click(checkbox)
  expect not tab.is_visible(touching)
}
