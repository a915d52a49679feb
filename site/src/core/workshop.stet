// What's saved for the rules that the reader builds: each tab's rule and board, and the entries
// that "Your notebook" shows under "Rules that you built". notebook.stet has the rest of the saved
// work.
import json { Json }
import ./board { Board, saved_board }
import ./counterexample { Counterexample, accept }
import ./greedy { Rule }
import ./interval { Interval, is_unweighted }
import ./own_rule { Goal, OwnRule, build }
import ./preference { Preference }

pub const max_entries = 6

// Saved text can be edited by hand, so these are checked whenever they're read.
pub type Workshop {
  rules: Map<Goal, List<Preference>> = Map(),
  boards: Map<Goal, List<Interval>> = Map(),
  entries: Map<OwnRule, List<Interval>> = Map(),
}
  claim @entries.size <= max_entries

pub Workshop is Json

pub fn Workshop.new() -> Workshop { Workshop {} }

pub fn Workshop.rule(self, goal: Goal) -> OwnRule {
  claim result.goal == goal

  if @rules.get(goal) is some(saved) and build(goal, saved) is some(own) { return own }
  OwnRule { goal, rule: Rule(:longest) }
}

pub fn Workshop.board(self, goal: Goal) -> Board {
  claim goal.has_weights or is_unweighted(result.intervals)

  saved = @boards.get(goal) else return goal.starter()
  saved_board(saved, goal.has_weights) else goal.starter()
}

pub fn Workshop.set_rule(edit self, own: OwnRule) {
  claim @rule(own.goal) == own
  claim every goal: Goal { goal == own.goal or @rule(goal) == old @rule(goal) }
  claim identical(self, Workshop { ..old self, rules: @rules })

  @rules[own.goal] = own.rule.preferences
}

pub fn Workshop.set_board(edit self, goal: Goal, board: Board) {
  claim @boards.get(goal) == board.intervals
  claim every other: Goal { other == goal or @board(other) == old @board(other) }
  claim identical(self, Workshop { ..old self, boards: @boards })

  @boards[goal] = board.intervals
}

// The rules that are in the notebook, in the order that they were first kept.
pub fn Workshop.kept_rules(self) -> List<OwnRule> { @entries.keys() }

pub fn Workshop.counterexample(self, own: OwnRule) -> Counterexample? {
  claim if result is some(found) {
    found.rule == own.rule and (own.goal.has_weights or is_unweighted(found.intervals))
  }

  board = try saved_board(try @entries.get(own), own.goal.has_weights)
  accept(own.rule, board.intervals)
}

pub type Keeping = added | replaced | no_room | no_counterexample

// Saves the tab's rule, with the counterexample that's on its board.
pub fn Workshop.keep(edit self, goal: Goal) -> Keeping {
  spec shown = old @rule(goal)
  spec drawn = old @board(goal).intervals
  spec was_kept = old @entries.has(shown)
  claim (result is :no_counterexample) == (accept(shown.rule, drawn) is none)
  claim if result is not :no_counterexample {
    (result is :replaced) == was_kept
      and (result is :no_room) == (not was_kept and old @entries.size == max_entries)
  }

  claim if result is (:added | :replaced) {
    @entries.get(shown) == drawn
  } else {
    identical(self, old self)
  }

  // Keeping one rule never costs the reader another, or changes what's in the tabs.
  claim every other: OwnRule {
    other == shown or @entries.get(other) == old @entries.get(other)
  }

  claim identical(self, Workshop { ..old self, entries: @entries })

  own = @rule(goal)
  found = accept(own.rule, @board(goal).intervals) else return :no_counterexample
  is_new = not @entries.has(own)
  if is_new and @entries.size == max_entries { return :no_room }
  @entries[own] = found.intervals
  if is_new { :added } else { :replaced }
}

pub fn Workshop.remove(edit self, own: OwnRule) {
  claim not @entries.has(own)
  claim every other: OwnRule {
    other == own or @entries.get(other) == old @entries.get(other)
  }

  claim identical(self, Workshop { ..old self, entries: @entries })

  @entries.retain((other, _) => other != own)
}
