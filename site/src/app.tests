import test_tabs { BrowserTab, becomes_true, css, in_row, open_tab, wait }
import ./views/reader {
  break_earliest_start, button, drag, hours, open_rule, resume_own, show_me_one,
  shows_every_control, take_every_hint,
}

with test_tabs

test "the page opens on the task and the first rule" {
  tab = open_tab("/")
  expect tab.texts(css("h1")) == ["Break the Greedy Rule"]
  expect tab.has_text(css("#shortcuts [aria-selected=true]"), "Earliest start first")
}

test "the example in README.md runs as shown" {
  set_time_limit(120s)
  tab = open_tab("/")
  drag(tab, "B", 8.0, 5.0)
  expect hours(tab, "B") == "B, 0 to 9"
  expect tab.is_visible("Counterexample!")
    and tab.is_visible("The rule scores 3, but 4 is possible.")
  tab.click("Trim it to its essentials")
  wait(10s)
  expect tab.texts(css("dialog .kept")) == ["B", "A", "C"]
  for bar in ["A, 1 to 2", "B, 0 to 3", "C, 2 to 3"] {
    expect tab.count(css("dialog .kept [aria-label='{bar}']")) == 1
  }

  expect tab.texts(css("dialog .lane-rule .bar")) == ["B"]
  expect tab.texts(css("dialog .score")) == ["1", "2"]
  tab.click("Close")
  tab.click(in_row("Earliest start first", "Copy as test input"))
  expect tab.copied() == "3\n1 2\n0 3\n2 3\n"
}

test "a small phone has no sideways scrolling" {
  tab = open_tab("/")
  tab.resize(340, 640)
  break_earliest_start(tab)
  tab.click("Run 500 random tests")
  wait(2s)
  expect not tab.overflows_horizontally(css("html"))
  tab.click("Trim it to its essentials")
  expect not tab.overflows_horizontally(css("dialog"))
}

test "a rule of your own with the longest of names fits a phone, from its board to the notebook" {
  set_time_limit(120s)
  tab = resume_own(:weight, [], preferences: [:fewest_overlaps, :earliest_finish, :best_rate])
  tab.resize(375, 700)
  for control in ["Is it right?", "Keep it in my notebook", "Run 500 random tests on this rule"] {
    tab.press_in(control, "enter")
    wait(2s)
    expect not tab.overflows_horizontally(css("html"))
  }

  tab.press_in("Open a failing board", "enter")
  tab.press_in("Trim it to its essentials", "enter")
  expect tab.count(css("dialog .kept")) == 12 and shows_every_control(tab, 700.0)
  wait(30s)
  expect tab.count(css("dialog .kind")) == 1 and shows_every_control(tab, 700.0)
}

// The pointer can't be put on a spot that something else covers.
fn point_all_over(tab: BrowserTab, control: Str) {
  box = tab.bounding_box(control)
  for x in [4.0, box.width / 2.0, box.width - 4.0] {
    for y in [4.0, box.height - 4.0] { tab.point_at(control, x, y) }
  }
}

test "no notice covers a dialog's controls, and one about lost work is still there afterward" {
  set_time_limit(120s)
  (width, height) = each((375, 700), (667, 375), (800, 600))
  is_storage_full = each(false, true)
  tab = resume_own(:count, [], preferences: [:fewest_overlaps])
  tab.resize(width, height)
  tab.set_storage_full(is_storage_full)
  tab.press_in("Is it right?", "enter")
  dialogs: List<(Text, List<Text>)> = [
    ("Trim it to its essentials", ["Close", "Cuts made", "Put it on my board", "Carry on"]),
    ("Try the swap", ["Close", "Back", "Next"]),
  ]
  for (opener, controls) in dialogs {
    // Notices pile up.
    for control in ["Keep it in my notebook", "Keep it in my notebook", "Copy as test input"] {
      tab.press_in(control, "enter")
    }

    expect tab.count(css(".toast")) == 3
    tab.press_in(opener, "enter")
    wait(500ms)
    for control in controls { point_all_over(tab, control) }
    tab.click("Close")
    expect tab.is_visible("Your changes couldn't be saved on this device.") == is_storage_full
  }
}

fn distance_from_top(tab: BrowserTab, id: Str) -> F64 { tab.bounding_box(css("#{id}")).y.abs() }

fn follow(tab: BrowserTab, control: Str, section: Str) {
  tab.press_in(control, "enter")
  expect becomes_true(5s, () => distance_from_top(tab, section) < 50.0)
  tab.press("tab")
  expect tab.count(css("#{section} :focus")) == 1
}

fn trim_the_coachs_and_carry_on(tab: BrowserTab, bench: Str) {
  show_me_one(tab, bench: bench)
  tab.click(button(bench, "Trim it to its essentials"))
  tab.click("Carry on")
  wait(1s)
}

test "the page's own buttons lead a reader from the first rule to a full notebook" {
  set_time_limit(120s)
  tab = open_tab("/")
  for _ in 0..3 { trim_the_coachs_and_carry_on(tab, "shortcuts") }
  for request in ["Ask the coach", "Another hint", "I can't break it"] {
    tab.click(button("shortcuts", request))
  }

  expect becomes_true(5s, () => distance_from_top(tab, "testing") < 50.0)
  tab.click("Pick for me")
  tab.click("On to the proof")
  expect becomes_true(5s, () => distance_from_top(tab, "proof") < 50.0)
  for _ in 0..3 { trim_the_coachs_and_carry_on(tab, "weights") }
  expect becomes_true(5s, () => distance_from_top(tab, "remedy") < 50.0)
  expect tab.has_text(css(".tally-line"), "You've broken 6 of the 6 wrong rules. Brawo!")
  expect tab.texts(css("[role=tab] span")) == ["Earliest finish first"]
}

test "wherever a button or a link leads, the keyboard carries on from there" {
  set_time_limit(120s)
  tab = open_tab("/")
  tab.click("Pick for me")
  tab.click("Make B heavier")
  open_rule(tab, "Earliest finish first")
  take_every_hint(tab)

  follow(tab, "I can't break it", "testing")
  follow(tab, "On to the proof", "proof")
  follow(tab, "Change this board", "shortcuts")
  follow(tab, in_row("Shortest first", "Go and break it"), "shortcuts")
  tab.click("Drop my picks")
  follow(tab, "Pick your own", "choosing")
  tab.click("Trim it to its essentials")
  follow(tab, "Carry on", "weights")
  follow(tab, in_row("Most per hour first", "Go and break it"), "weights")
  show_me_one(tab, bench: "weights")
  tab.click("Trim it to its essentials")
  follow(tab, "Carry on", "remedy")
}

test "nothing is told only in a title, which takes a mouse to read" {
  set_time_limit(120s)
  tab = open_tab("/")
  always(
    () => tab.count(css("body [title]")) == 0,
    () => {
      trim_the_coachs_and_carry_on(tab, "shortcuts")
      tab.click("Run 500 random tests")
      tab.click("Pick for me")
      while tab.is_enabled("Next step") {
        tab.click("Next step")
        wait(1s)
      }

      trim_the_coachs_and_carry_on(tab, "weights")
    },
  )
}

test "nothing that a reader does at random breaks the page" {
  set_time_limit(120s)
  tab = open_tab("/")
  tab.run_random_steps(80)
  expect tab.count(css("h1")) == 1
}
