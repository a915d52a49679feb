import ./greedy { Rule }
import ./own_rule { Goal, title_of }
import ./puzzle { Puzzle }

// A tab with a board in it, which is for one of the page's rules or for one that the reader builds.
pub type Exercise = given(Puzzle) | own(Goal)

pub fn Exercise.has_weights(self) -> Bool {
  match self {
    :given(puzzle) => puzzle.has_weights
    :own(goal) => goal.has_weights
  }
}

// What the page calls a rule that's played in this tab.
pub fn Exercise.title(self, rule: Rule) -> Text {
  match self {
    :given(puzzle) => puzzle.title
    :own(goal) => title_of(goal, rule)
  }
}
