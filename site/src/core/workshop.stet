// What's kept of the reader's own rules between visits.
import json { Json }
import ./board { Board }
import ./greedy { Rule }
import ./interval { Interval, is_unweighted }
import ./own_rule { Goal, OwnRule, build }
import ./preference { Preference }

// Saved text can be edited by hand, so these are checked whenever they're read.
pub type Workshop {
  rules: Map<Goal, List<Preference>> = Map(),
  boards: Map<Goal, List<Interval>> = Map(),
}

pub Workshop is Json

pub fn Workshop.new() -> Workshop { Workshop {} }

pub fn Workshop.rule(self, goal: Goal) -> OwnRule {
  claim result.goal == goal

  if @rules.get(goal) is some(saved) and build(goal, saved) is some(own) { return own }
  OwnRule { goal, rule: Rule(:longest) }
}

pub fn Workshop.board(self, goal: Goal) -> Board {
  claim goal.has_weights or is_unweighted(result.intervals)

  if @boards.get(goal) is some(saved) and suits(goal, saved) { return Board(saved) }
  goal.starter()
}

pub fn Workshop.set_rule(edit self, own: OwnRule) {
  claim @rule(own.goal) == own
  claim every goal: Goal { goal == own.goal or @rule(goal) == old @rule(goal) }
  claim identical(self, Workshop { ..old self, rules: @rules })

  @rules[own.goal] = own.rule.preferences
}

pub fn Workshop.set_board(edit self, goal: Goal, board: Board) {
  claim @boards.get(goal) == board.intervals
  claim identical(self, Workshop { ..old self, boards: @boards })

  @boards[goal] = board.intervals
}

fn suits(goal: Goal, intervals: [Interval]) -> Bool {
  goal.has_weights or intervals.all(interval => interval.weight == 1)
}
