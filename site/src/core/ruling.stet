// The coach's answer to "Is it right?". Only a rule's first preference matters to it.
import ./board { Board }
import ./interval { lettered, weighted }
import ./own_rule { OwnRule }
import ./preference { Preference }
import ./puzzle { Puzzle }

pub type Ruling = right | wrong(sure_loss: Board)

pub fn ruling_on(own: OwnRule) -> Ruling {
  first = own.rule.preferences[0]
  if not own.goal.has_weights and first is (:earliest_finish | :latest_start) { return :right }
  :wrong(trap_for(first))
}

// A sure loss for the preference on its own. Later ones only settle its ties, so they can't help.
fn trap_for(first: Preference) -> Board {
  Board(match first {
    :earliest_start => lettered([(2, 16), (4, 10), (12, 20)])
    :latest_finish => lettered([(4, 12), (8, 22), (14, 20)])
    :shortest => lettered([(2, 11), (9, 14), (12, 22)])
    :longest | :most_overlaps => lettered([(2, 8), (6, 17), (15, 21)])
    :fewest_overlaps => return Puzzle.fewest_overlaps.solution() else panic("it's a wrong rule")
    :earliest_finish | :lightest => weighted([(3, 9, 1), (6, 18, 5)])
    :latest_start => weighted([(3, 15, 5), (12, 18, 1)])
    :heaviest => weighted([(2, 10, 3), (7, 16, 5), (13, 21, 3)])
    :best_rate => weighted([(4, 8, 4), (6, 20, 7)])
  })
}
