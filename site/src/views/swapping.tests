import test_tabs { BrowserTab, css, open_tab }
import ../core/interval { lettered, weighted }
import ./reader { button, own_board, resume_own, shows_every_control }

with test_tabs

// Goes through every step by keyboard, and returns what each one says.
fn read_steps(tab: BrowserTab) -> List<Text> {
  tab.press_in("Try the swap", "enter")
  var steps = List<Text>()
  loop {
    steps.push(tab.texts(css("dialog .caption > *")).join(" "))
    if tab.attribute("Next", "aria-disabled") == "true" { return steps }
    tab.press("enter")
  }
}

const plan =
  "We'll take the rule's picks in order, and try to fit each one in without losing anything."

const the_end = "The swaps reach the end. A best answer has become the rule's, so the rule holds on this board. But one board proves nothing about the others."

test "a pick that overlaps two pieces stops the swaps, and all three are marked" {
  tab = resume_own(:count, lettered([(0, 4), (2, 10), (8, 12), (14, 16)]))
  expect read_steps(tab) == [
    "Borrow a best answer: A, C and D. {plan}",
    "The swaps stop at B. B overlaps A and C, so it can't be swapped for just one piece. The rule loses on this board, 2 to 3.",
  ]
  expect tab.texts(css("dialog .clash")) == ["B", "A", "C"]
}

test "swaps that reach the end prove nothing about other boards, and leave this one alone" {
  tab = resume_own(:count, lettered([(0, 2), (3, 4), (2, 5)]), preferences: [:latest_start])
  expect read_steps(tab) == [
    "Borrow a best answer: A and C. {plan}",
    "Swap C for B. The rule takes B, which overlaps only C. That's still 2 intervals, with no overlap.",
    "Keep A. The rule takes A, which is already in the answer.",
    the_end,
  ]
  expect tab.texts(css("dialog .lane-yours .tone-rule")) == ["A", "B"]
  expect tab.texts(css("dialog .lane-idle .bar")) == ["C"] and tab.is_focused("Next")
  for _ in 0..3 { tab.click("Back") }
  expect tab.texts(css("dialog .lane-yours .tone-yours")) == ["A", "C"]
  tab.press("escape")
  expect own_board(tab) == ["A, 0 to 2", "B, 3 to 4", "C, 2 to 5"]
    and tab.is_focused("Try the swap")
}

test "a pick that's lighter than the piece in its way stops the swaps" {
  tab = resume_own(:weight, weighted([(0, 2, 5), (1, 3, 2), (4, 6, 1)]), preferences: [
    :latest_start,
  ])
  expect read_steps(tab) == [
    "Borrow a best answer: A and C. {plan}",
    "Keep C. The rule takes C, which is already in the answer.",
    "The swaps stop at B. B is lighter than A, the piece in its way, 2 to 5. The rule loses on this board, 3 to 6.",
  ]
  expect tab.texts(css("dialog .clash")) == ["B 2", "A 5"]
}

test "a failed proof isn't a counterexample" {
  tab = resume_own(:weight, weighted([(0, 1, 1), (0, 2, 2), (1, 2, 1)]), preferences: [:heaviest])
  expect tab.texts(css("#own .score")) == ["2", "2"] and tab.count(css("#own .verdict button")) == 0
  expect read_steps(tab) == [
    "Borrow a best answer: A and C. {plan}",
    "The swaps stop at B. B overlaps A and C, so it can't be swapped for just one piece. The rule still holds on this board, with 2. A failed proof isn't a counterexample.",
  ]
}

test "a swap with weights keeps the total, and the rule's own answer is only borrowed as a last resort" {
  tab = resume_own(:weight, weighted([(0, 3, 4), (1, 2, 4), (5, 6, 3)]))
  expect read_steps(tab)[1]
    == "Swap B for A. The rule takes A, which overlaps only B, which weighs the same. That's still 2 intervals and a total of 7, with no overlap."
  tab.click("Close")
  tab.click(css("#own [aria-label='Remove B']"))
  expect read_steps(tab)[0]
    == "Borrow a best answer: A and C. It's the rule's own, since there's no other. {plan}"
}

fn step_shown(tab: BrowserTab) -> List<Text> { tab.texts(css("dialog h3, dialog .bottom .note")) }

test "Back and Next stop at the ends, and closing starts the steps over" {
  first: List<Text> = ["Borrow a best answer: B, C and E.", "Step 1 of 5"]
  tab = open_tab("/")
  tab.click("Try the swap")
  expect step_shown(tab) == first
  tab.press_in("Back", "enter")
  expect step_shown(tab) == first
  for (title, step) in [
    ("Swap B for A.", 2),
    ("Keep C.", 3),
    ("Keep E.", 4),
    ("The swaps reach the end.", 5),
    ("The swaps reach the end.", 5),
  ] {
    tab.press_in("Next", "enter")
    expect step_shown(tab) == [title, "Step {step} of 5"]
  }

  tab.click("Close")
  tab.click("Try the swap")
  expect step_shown(tab) == first
}

test "the swaps close if another tab changes the rule that they're about" {
  (tab, other) = (open_tab("/"), open_tab("/"))
  tab.click("Try the swap")
  expect tab.count(css("dialog")) == 1
  other.type("First preference", "shortest")
  expect tab.count(css("dialog")) == 0
}

test "there's nothing to swap on an empty board" {
  tab = open_tab("/")
  tab.click(button("own", "Clear"))
  expect tab.is_disabled("Try the swap")
}

test "the swap's buttons are in view on a phone" {
  row = List.filled_by(11, id => Interval { id, start: 2 * id, end: 2 * id + 2 })
  tab = resume_own(:count, row + [Interval { id: 11, start: 0, end: 24 }])
  tab.resize(375, 700)
  expect read_steps(tab).size == 2 and shows_every_control(tab, 700.0)
}
