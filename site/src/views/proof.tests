import random
import test_tabs { BrowserTab, becomes_true, css, open_tab, wait }
import ../core/interval { lettered }
import ./reader { button, labeled, open_rule, pick, picked, resume_with }

with test_tabs

fn lane(tab: BrowserTab, tone: Str) -> Text { tab.texts(css(".stage .lane-{tone} .bar")).join("") }

test "the steps swap the reader's own answer into the greedy one, and back" {
  tab = open_tab("/")
  pick(tab, "ADGJ")
  for expected in ["ADGJ", "ADGJ", "ACGJ", "ACGJ", "ACFJ", "ACFJ", "ACFH", "ACFH"] {
    tab.click("Next step")
    wait(1s)
    expect lane(tab, "yours") == expected and lane(tab, "rule") == "ACFH"
    expect tab.texts(css(".stage .score")) == ["4", "4"]
  }

  expect lane(tab, "idle") == "DGJ"
    and tab.is_visible("Step 9 of 9")
    and tab.is_disabled("Next step")
  for _ in 0..2 {
    tab.click("Previous step")
    wait(1s)
  }

  expect lane(tab, "yours") == "ACFJ" and tab.is_visible("The rule's H ends no later than your J.")
}

test "wherever scrolling stops, the stage is in view, and shows four pieces that don't overlap" {
  set_time_limit(120s)
  (width, height) = each((1280, 800), (375, 620), (740, 360))
  tab = open_tab("/")
  tab.resize(width, height)
  tab.click("Next step")
  var seen = Set<Text>()
  for _ in 0..20 {
    wait(200ms)
    seen.add(lane(tab, "yours"))
    boxes = tab.bounding_boxes(css(".stage .lane-yours .bar"))
    expect boxes.size == 4
    for at in 1..4 { expect boxes[at - 1].x + boxes[at - 1].width <= boxes[at].x }
    stage = tab.bounding_box(css(".stage"))
    expect stage.y >= 0.0 and stage.y + stage.height <= F64(height)
    tab.scroll_by(css(".stage"), 0.0, F64(height) * 0.17)
  }

  expect seen == Set.of(["BDGJ", "ADGJ", "ACGJ", "ACFJ", "ACFH"])
}

test "an answer is borrowed until the reader's is a best one" {
  tab = open_tab("/")
  pick(tab, "ADG")
  expect lane(tab, "yours") == "BDGJ" and tab.is_visible("Your borrowed answer")
  pick(tab, "J")
  expect lane(tab, "yours") == "ADGJ" and not tab.is_visible("Your borrowed answer")
}

test "there's a borrowed answer on the stage as the board shrinks to one interval" {
  set_time_limit(120s)
  tab = open_tab("/")
  open_rule(tab, "Earliest finish first")
  for (removed, lent) in [
    ("J", "ACFH"), ("H", "BDI"), ("I", "BDG"), ("G", "ACF"), ("F", "BD"), ("D", "AE"), ("E", "AC"),
    ("C", "B"), ("B", "A"),
  ] {
    tab.click(labeled("shortcuts", "Remove {removed}"))
    expect lane(tab, "yours") == lent
  }
}

test "the borrowed answer has something to swap, and is the one that's picked for the reader" {
  tab = resume_with(:earliest_finish, lettered([(5, 7), (3, 4), (2, 5)]))
  expect lane(tab, "yours") == "CA" and lane(tab, "rule") == "BA"
  for _ in 0..2 {
    tab.click("Next step")
    wait(1s)
  }

  expect lane(tab, "yours") == "BA" and lane(tab, "idle") == "C"
  tab.click("Pick for me")
  expect picked(tab) == "CA" and tab.has_text(css(".picker"), "It isn't what the rule would take")
}

test "the reader's own best answer stays, even if it's the rule's and there's another" {
  tab = resume_with(:earliest_finish, lettered([(5, 7), (3, 4), (2, 5)]))
  pick(tab, "AB")
  expect lane(tab, "yours") == "BA"
  expect not tab.is_visible("Your borrowed answer") and not tab.is_visible("Pick for me")
}

test "the rule's own answer is borrowed if it's the only best one" {
  tab = resume_with(:earliest_finish, lettered([(0, 2), (1, 4), (3, 5)]))
  expect lane(tab, "yours") == "AC" and lane(tab, "rule") == "AC"
  expect tab.is_visible("Your borrowed answer") and tab.is_visible("Step 1 of 4")
}

test "an empty board has no stage" {
  tab = open_tab("/")
  open_rule(tab, "Earliest finish first")
  tab.click(button("shortcuts", "Clear"))
  expect tab.count(css(".stage")) == 0 and tab.has_text(css("#proof"), "nothing to swap")
}

test "the band spans the hours that a swap frees, and the pieces slide with the scrolling" {
  tab = open_tab("/")
  tab.click("Next step")
  wait(1s)
  (greedy, yours) = (css(".stage .lane-rule .bar", text: "A"), css(".stage .bar", text: "B"))
  (above, below) = (tab.bounding_box(greedy), tab.bounding_box(yours))
  band = tab.bounding_box(css(".slack"))
  expect (band.x - above.x - above.width).abs() < 2.0
  expect (band.x + band.width - below.x - below.width).abs() < 2.0

  tab.scroll_by(css(".stage"), 0.0, 140.0)
  wait(1s)
  expect tab.bounding_box(yours).y > below.y + 10.0 and tab.count(greedy) == 2
}

test "the proof's last word is explained without a mouse" {
  tab = open_tab("/")
  tab.click("Next step")
  tab.scroll_by(css(".stage"), 0.0, 3000.0)
  expect becomes_true(5s, () => tab.is_disabled("Next step"))
  expect tab.has_text(css(".argument"), "c.n.d. (co należało dowieść, the Polish Q.E.D.)")
}

fn go_on_to_the_proof(width: Int, height: Int) -> BrowserTab {
  tab = open_tab("/")
  tab.resize(width, height)
  tab.click("Pick for me")
  tab.click("On to the proof")
  expect becomes_true(5s, () => tab.bounding_box(css("#proof")).y.abs() < 50.0)
  wait(1s)
  tab
}

fn step_shown(tab: BrowserTab) -> Text { tab.texts(css(".stepper span"))[0] }

test "the proof opens at its first step, and scrolling and the arrows go through the rest in order" {
  set_time_limit(120s)
  (width, height) = each((2560, 1440), (1080, 1800), (3840, 2160), (375, 700))
  tab = go_on_to_the_proof(width, height)
  expect step_shown(tab) == "Step 1 of 10" and tab.is_visible("Start from any best answer.")
  for (arrow, step) in [
    ("Next step", 2), ("Next step", 3), ("Previous step", 2), ("Previous step", 1),
  ] {
    tab.click(arrow)
    wait(1s)
    expect step_shown(tab) == "Step {step} of 10"
  }

  var seen: List<Text> = [step_shown(tab)]
  for _ in 0..19 {
    tab.scroll_by(css(".stage"), 0.0, F64(height) * 0.2)
    wait(200ms)
    if step_shown(tab) != seen.last() { seen.push(step_shown(tab)) }
  }

  expect seen == List.filled_by(10, at => "Step {at + 1} of 10")
}

test "in a window of any shape, the reader arrives at the first step and can go on to the last" {
  set_time_limit(120s)
  tallness = each(0..6)
  var rng = random.new(tallness)
  height = rng.between(200 << tallness, 400 << tallness) + 200
  tab = go_on_to_the_proof(rng.between(740, 3840), height)
  expect step_shown(tab) == "Step 1 of 10"

  // A nudge of the wheel doesn't lose the first step either.
  tab.scroll_by(css(".stage"), 0.0, F64(height) * 0.1)
  wait(1s)
  expect step_shown(tab) == "Step 1 of 10"
  for step in 2..=10 {
    tab.click("Next step")
    wait(2s)
    stage = tab.bounding_box(css(".stage"))
    expect step_shown(tab) == "Step {step} of 10"
    expect stage.y >= 0.0 and stage.y + stage.height <= F64(height)
  }
}
