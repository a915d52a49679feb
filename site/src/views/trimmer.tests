import random { Rng }
import test_tabs { BrowserTab, css, open_tab, wait }
import ../core/interval { Interval, lettered, weighted }
import ../core/model { loses, loses_surely, play_slowly }
import ../core/puzzle { Puzzle }
import ../core/samples { coachs_board, losing_board, subsets, trimming_of, wrong_rules }
import ./reader {
  bench_of, break_earliest_start, button, copied_test, hours, open_rule, resume_with, show_me_one,
  shows_every_control,
}

with test_tabs

fn start_trimming() -> BrowserTab {
  tab = open_tab("/")
  break_earliest_start(tab)
  tab.click("Trim it to its essentials")
  tab
}

fn start_trimming_of(puzzle: Puzzle, intervals: [Interval]) -> BrowserTab {
  tab = resume_with(puzzle, intervals)
  tab.click("Trim it to its essentials")
  tab
}

fn caption(tab: BrowserTab) -> Text { tab.texts(css("dialog .caption p"))[0] }

test "the trimming plays by itself, and the rule loses at every cut" {
  tab = start_trimming()
  for expected in [
    "Here are your 6 intervals. The rule loses, 3 to 4.",
    "Take away D, and the rule still loses, 3 to 4.",
    "Take away E, and the rule still loses, 2 to 3.",
    "Take away F, and the rule still loses, 1 to 2.",
  ] {
    expect caption(tab) == expected and tab.count(css("dialog .moral")) == 0
    wait(pause)
  }

  expect caption(tab) == "Squeeze out the spare hours, and the rule still loses, 1 to 2."
  expect tab.texts(css("dialog .kept")) == ["B", "A", "C"] and tab.count(css("dialog .moral")) == 1
  expect tab.texts(css("dialog .score")) == ["1", "2"]
  expect tab.texts(css("dialog .axis span")) == ["0", "1", "2", "3"]
  expect tab.attribute(css("dialog .rows .tone-rule"), "aria-label") == "B, 0 to 3"
}

test "the slider stops the playing, and closing starts it over" {
  tab = start_trimming()
  tab.type("Cuts made", "2")
  wait(10s)
  expect tab.texts(css("dialog .kept")) == ["B", "A", "C", "F"]
  tab.press("escape")
  expect hours(tab, "E") == "E, 14 to 19"
  tab.click("Trim it to its essentials")
  expect tab.count(css("dialog .kept")) == 6
}

test "the essentials go on the board even before they've been shown, and that can be undone" {
  tab = start_trimming()
  tab.click("Put it on my board")
  expect hours(tab, "B") == "B, 0 to 3" and tab.count(css("#shortcuts .piece")) == 3
  tab.click("Trim it to its essentials")
  expect tab.has_text(css("dialog"), "No interval can be spared.")
  tab.click("Close")
  tab.click(button("shortcuts", "Undo"))
  expect hours(tab, "B") == "B, 0 to 9"
}

test "carrying on opens the next rule, which has nothing to trim yet" {
  tab = start_trimming()
  tab.click("Carry on")
  expect tab.has_text(css("#shortcuts [aria-selected=true]"), "Shortest first")
  expect tab.count(css("dialog")) == 0 and not tab.is_visible("Trim it to its essentials")
}

test "a case says how ties are settled only if it has one" {
  note = css("dialog .note", text: "Ties go to the earlier finish, then the earlier letter.")
  tab = start_trimming()
  wait(20s)
  expect tab.count(note) == 0
  tab.click("Close")
  open_rule(tab, "Fewest overlaps first")
  show_me_one(tab)
  tab.click("Trim it to its essentials")
  wait(20s)
  expect tab.count(note) == 1
}

test "a case that hangs on a tie between equal finishes says how that's settled" {
  // The rule would be right if it took C, which is as heavy as B and ends with it.
  tab = start_trimming_of(:heaviest, weighted([(0, 1, 1), (0, 2, 4), (1, 2, 4)]))
  expect tab.texts(css("dialog .lane-rule .bar")) == ["B 4"]
  expect tab.texts(css("dialog .note"))
    == ["Ties go to the earlier finish, then the greater weight, then the earlier letter."]
}

const sure_loss = "This is a sure loss: the rule falls short however its ties are settled."

const loss_by_a_tie =
  "This case loses by a tie. A program that settles ties in another order may pass it."

test "the coach's case for fewest overlaps ends as a sure loss, with all 11 intervals" {
  tab = open_tab("/")
  open_rule(tab, "Fewest overlaps first")
  show_me_one(tab)
  tab.click("Trim it to its essentials")
  expect tab.count(css("dialog .kind")) == 0
  wait(pause)
  expect caption(tab) == "Squeeze out the spare hours, and the rule still loses, 3 to 4."
  expect tab.count(css("dialog .kept")) == 11
  expect tab.texts(css(".kind")) == [sure_loss, sure_loss]

  // Without F, the rule still loses with this page's ties.
  expect tab.has_text(
    css("dialog .moral"),
    "Fewer intervals can defeat the rule, but only by a tie.",
  )
  expect not tab.has_text(css("dialog"), "No interval can be spared")
  tab.click("Close")
  expect (copied_test(tab, "Fewest overlaps first") else "").starts_with("11\n")
}

test "the trimming and the gallery both warn of a loss by a tie, and give the order of ties" {
  tab = start_trimming_of(:shortest, lettered([(0, 3), (2, 4), (3, 5)]))
  expect caption(tab) == "Here are your 3 intervals. The rule loses, 1 to 2."
  expect tab.has_text(css("dialog .moral"), "No interval can be spared.")
  for place in ["dialog", ".leaf.exhibit"] {
    expect tab.texts(css("{place} .kind")) == [loss_by_a_tie]
    expect tab.texts(css("{place} .note"))
      == ["Ties go to the earlier finish, then the earlier letter."]
  }
}

test "the trimming for a rule of your own ends with a moral that suits any rule" {
  tab = open_tab("/")
  tab.click("Is it right?")
  tab.click("Trim it to its essentials")
  expect caption(tab) == "Here are your 3 intervals. The rule loses, 1 to 2."
  wait(20s)
  expect tab.texts(css("dialog .kind")) == [sure_loss]
  expect tab.texts(css("dialog .moral"))
    == ["No interval can be spared. One board is enough to sink a rule."]
}

test "a full board of ties opens its trimming, and ends as a sure loss" {
  bystanders = List.filled_by(9, at => Interval { id: 3 + at, start: 6 + 2 * at, end: 7 + 2 * at })
  tab = start_trimming_of(:shortest, lettered([(0, 3), (2, 4), (3, 6)]) + bystanders)
  expect caption(tab) == "Here are your 12 intervals. The rule loses, 10 to 11."
  wait(20s)
  expect tab.texts(css("dialog .kept")) == ["A", "B", "C"]
  expect tab.texts(css("dialog .kind")) == [sure_loss]
}

test "the coach's weights for heaviest first come down to 2, 3 and 2" {
  tab = open_tab("/")
  open_rule(tab, "Heaviest first")
  show_me_one(tab, bench: "weights")
  tab.click("Trim it to its essentials")
  wait(20s)
  expect caption(tab) == "Lower the weights, and the rule still loses, 3 to 4."
  expect tab.texts(css("dialog .kept")) == ["A 2", "B 3", "C 2"]
}

test "a case is called what it has become, and not what it began as" {
  // Taking A first would reach the optimum, but A is the first to go.
  tab = start_trimming_of(:heaviest, weighted([
    (3, 6, 5), (1, 5, 5), (2, 4, 4), (2, 3, 3), (3, 4, 4),
  ]))
  wait(20s)
  expect tab.texts(css(".kind")) == [sure_loss, sure_loss]
}

test "what's said of a trimmed case is what the slow model finds" (seed: Int) {
  var rng = random.new(seed)
  for puzzle in wrong_rules {
    trimming = trimming_of(puzzle.rule, losing_board(edit rng, puzzle))
    kept = trimming.essentials().intervals
    is_sure = loses_surely(puzzle.rule, kept)
    expect words.tell_kind(trimming.essentials()) == if is_sure { sure_loss } else { loss_by_a_tie }
    expect (words.tell_spare(trimming) == "No interval can be spared.")
      == (subsets(kept).count(subset => loses(puzzle.rule, subset)) == 1)

    // The figure gives the order of ties only if the rule meets one.
    expect is_sure or play_slowly(puzzle.rule, kept).any(turn => not turn.ties.is_empty())
  }
}

// What sets each of the rule's picks apart from those that it tied with.
fn tie_breakers(puzzle: Puzzle, intervals: [Interval]) -> List<Text> {
  play_slowly(puzzle.rule, intervals).flat_map(turn => turn.ties.map(other => {
    if other.end != turn.pick.end {
      "earlier finish"
    } else if other.weight != turn.pick.weight {
      "greater weight"
    } else {
      "earlier letter"
    }
  }))
}

test "whatever settles a tie is named beside the board and under its trimming" {
  set_time_limit(120s)
  var rng = random.new(1), tried = 0
  for puzzle in wrong_rules {
    boards = List.filled_by(20, _ => losing_board(edit rng, puzzle))
    for breaker in ["earlier finish", "greater weight", "earlier letter"] {
      board = boards.first_where(board => tie_breakers(puzzle, board).has(breaker)) else continue
      tab = start_trimming_of(puzzle, board)
      expect tab.has_text(css("#{bench_of(puzzle)} .turns .note"), breaker)
      expect tab.has_text(css("dialog .note"), breaker)
      tab.close()
      tried += 1
    }
  }

  expect tried >= 10
}

test "an interval that goes after a squeeze is struck out where it stood" {
  tab = start_trimming_of(:heaviest, weighted([(3, 13, 8), (1, 4, 3), (5, 6, 3), (11, 19, 4)]))
  tab.type("Cuts made", "2")
  expect tab.count(css("dialog .kept [aria-label='B, 0 to 1, weight 3']")) == 1
  tab.type("Cuts made", "3")
  expect caption(tab).starts_with("Take away B,")
  expect tab.attribute(css("dialog .gone .bar"), "aria-label") == "B, 0 to 1, weight 3"
}

// About one case in a hundred loses an interval after its hours or weights have been cut.
fn trimming_with_late_removal(edit rng: Rng, puzzle: Puzzle) -> Trimming {
  loop {
    trimming = trimming_of(puzzle.rule, losing_board(edit rng, puzzle))
    reshaped = trimming.steps.find_where(step => step.cut != :remove) else continue
    if trimming.steps[reshaped..].any(step => step.cut == :remove) { return trimming }
  }
}

test "at every cut, each interval is drawn as the trimming last had it" {
  set_time_limit(120s)
  var rng = random.new(1)
  for puzzle in [Puzzle.heaviest, :heaviest, :best_rate, :best_rate] {
    trimming = trimming_with_late_removal(edit rng, puzzle)
    tab = start_trimming_of(puzzle, trimming.found.intervals)
    var latest = Map<Int, Interval>()
    for cuts in 0..=trimming.steps.size {
      tab.type("Cuts made", "{cuts}")
      kept = trimming.after(cuts).intervals
      for interval in kept { latest[interval.id] = interval }
      for _, interval in latest {
        row = if kept.has(interval) { "kept" } else { "gone" }
        expect tab.count(css("dialog .{row} [aria-label='{words.describe(interval, true)}']")) == 1
      }
    }

    tab.close()
  }
}

test "on a phone, a full board's trimming keeps its buttons in view at every cut" {
  set_time_limit(120s)
  (width, height) = each((375, 700), (700, 375))
  all_day = Interval { id: 11, start: 0, end: day_end }
  tab = start_trimming_of(
    :fewest_overlaps,
    coachs_board(:fewest_overlaps).placing(all_day).intervals,
  )
  tab.resize(width, height)
  expect tab.count(css("dialog .kept")) == 12
  while tab.count(css("dialog .kind")) == 0 {
    expect shows_every_control(tab, F64(height))
    wait(pause)
  }

  tab.scroll_by(css("dialog .story"), 0.0, 500.0)
  expect shows_every_control(tab, F64(height))
}

test "on a phone, the notice that a rule was kept doesn't cover its trimming's controls" {
  set_time_limit(120s)
  tab = open_tab("/")
  tab.resize(375, 700)
  tab.type("First preference", "fewest overlaps")
  tab.click("Is it right?")
  tab.click("Keep it in my notebook")
  expect tab.is_visible("It's in your notebook, below.")
  tab.press_in("Trim it to its essentials", "enter")
  wait(500ms)
  for control in ["Cuts made", "Put it on my board", "Carry on"] {
    expect not tab.is_visible(css(".toast"))
      or not tab.bounding_box(css(".toast")).overlaps(tab.bounding_box(control))
  }

  tab.tap("Carry on")
  expect tab.count(css("dialog")) == 0
  expect tab.texts(css(".entry h3")) == ["Count intervals: fewest overlaps first"]
}
