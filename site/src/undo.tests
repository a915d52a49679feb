// What Undo and Redo bring back, in one browser tab.
import random { Rng }
import test_tabs { BrowserTab, open_tab }
import ./core/board { Board }
import ./core/notebook { Notebook }
import ./core/puzzle { Puzzle }
import ./core/samples { crowded_board, losing_board }
import ./views/reader {
  Saved, bench_of, break_earliest_start, button, hours, labeled, open_rule, pick, picked, piece,
  resume, saved_in, show_me_one, standing,
}

with test_tabs

test "Undo brings back the picks that went with the board" {
  tab = open_tab("/")
  pick(tab, "ADGJ")
  open_rule(tab, "Earliest finish first")
  tab.click(button("shortcuts", "Clear"))
  expect picked(tab) == ""
  tab.click(button("shortcuts", "Undo"))
  expect picked(tab) == "ADGJ"
}

test "Undo leaves alone the picks that were made since, and a rule that has fallen" {
  tab = open_tab("/")
  pick(tab, "ADGJ")
  break_earliest_start(tab)
  open_rule(tab, "Earliest finish first")
  tab.click(labeled("shortcuts", "Remove J"))
  pick(tab, "H")
  tab.click(button("shortcuts", "Undo"))
  expect picked(tab) == "ADH"

  tab.click(button("shortcuts", "Clear"))
  open_rule(tab, "Earliest start first")
  tab.click(button("shortcuts", "Undo"))
  expect hours(tab, "B") == "B, 1 to 10" and standing(tab) == ["Broken"]

  // Another puzzle's Undo hasn't brought back letters for a new interval to inherit.
  open_rule(tab, "Earliest finish first")
  tab.click(labeled("shortcuts", "Add A"))
  expect picked(tab) == ""
}

// A best answer is picked, and each wrong rule has a counterexample that its board has moved on
// from.
fn full_notebook(edit rng: Rng) -> Notebook {
  var full = Notebook()
  for puzzle in Puzzle.all {
    if puzzle.can_be_broken() { full.write(puzzle, Board(losing_board(edit rng, puzzle))) }
    full.write(puzzle, Board(crowded_board(edit rng, puzzle.has_weights)))
  }

  full.picks = full.answer().stand_in().picks.map(pick => pick.id).sorted()
  full
}

fn change_at_random(edit rng: Rng, tab: BrowserTab, puzzle: Puzzle) {
  bench = bench_of(puzzle)
  name = "{Char(u8('A' + rng.below(8)))}"
  keys = ["left", "right", "shift+right", "up", "delete"]
  match rng.below(8) {
    0 | 1 => {
      tool = button(bench, if rng.below(2) == 0 { "Reset" } else { "Clear" })
      if tab.is_enabled(tool) { tab.click(tool) }
    }
    2 if puzzle.can_be_broken() => show_me_one(tab, bench: bench)
    _ if tab.count(piece(name, bench)) == 0 => tab.click(labeled(bench, "Add {name}"))
    else => tab.press_in(piece(name, bench), keys[rng.below(keys.size)])
  }
}

test "Undo and Redo bring back all that the reader had, however the board was changed" {
  set_time_limit(120s)
  puzzle = Puzzle.all[each(0..Puzzle.all.size)]
  var rng = random.new(Int(puzzle))
  tab = resume(full_notebook(edit rng), puzzle)
  var versions: List<(Saved, Text)> = [(saved_in(tab), picked(tab))]
  while versions.size < 12 {
    change_at_random(edit rng, tab, puzzle)
    now = (saved_in(tab), picked(tab))
    if now != versions.last() { versions.push(now) }
  }

  for version in reverse versions[..versions.size - 1] {
    tab.click(button(bench_of(puzzle), "Undo"))
    expect (saved_in(tab), picked(tab)) == version
  }

  for version in versions[1..] {
    tab.click(button(bench_of(puzzle), "Redo"))
    expect (saved_in(tab), picked(tab)) == version
  }
}
