// The rules that a reader can build, in one tab without weights and in one with them.
import json { Json }
import ./board { Board }
import ./greedy { Preferences, Rule }
import ./interval { is_unweighted, lettered, weighted }
import ./preference { Preference }

pub table Goal | has_weights: Bool | title: Str {
  count        | false             | "Count intervals"
  weight       | true              | "Add up weights"
}

// A board that longest first gets right.
pub fn Goal.starter(self) -> Board {
  claim @has_weights or is_unweighted(result.intervals)

  Board(match self {
    :count => lettered([(0, 7), (5, 9), (9, 15), (13, 17), (18, 23)])
    :weight => weighted([(0, 7, 5), (5, 9, 3), (9, 15, 4), (13, 17, 2), (18, 23, 3)])
  })
}

fn Goal.allows(self, preferences: [Preference]) -> Bool {
  @has_weights or preferences.all(preference => preference.measure is not (:weight | :rate))
}

pub data OwnRule { goal: Goal, rule: Rule } where goal.allows(rule.preferences)
pub OwnRule is Json

// Returns none if these don't make a rule in that tab.
pub fn build(goal: Goal, preferences: List<Preference>) -> OwnRule? {
  if not goal.allows(preferences) { return none }
  OwnRule { goal, rule: Rule { preferences: try Preferences.of(preferences) } }
}

// The rule with this preference at that position, which may be just past its last.
pub fn OwnRule.choosing(self, at: Size, preference: Preference) -> OwnRule? {
  require at <= @rule.preferences.size

  var preferences: List<Preference> = @rule.preferences
  if at == preferences.size { preferences.push(preference) } else { preferences[at] = preference }
  build(@goal, preferences)
}

pub fn OwnRule.choices(self, at: Size) -> List<Preference> {
  Preference.all.filter(preference => @choosing(at, preference) is not none)
}

// As in "Count intervals: most overlaps first, then shortest".
pub fn title_of(goal: Goal, rule: Rule) -> Text {
  later = rule.preferences[1..].map(preference => ", then {preference.label}")
  "{goal.title}: {rule.preferences[0].label} first{later.join("")}"
}
