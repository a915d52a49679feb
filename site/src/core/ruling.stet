// The coach's answer to "Is it right?". Only a rule's first preference matters to it.
import ./board { Board }
import ./counterexample { accept, is_sure_loss }
import ./greedy { Rule }
import ./interval { Interval, is_unweighted, lettered, score, weighted }
import ./luck {
  could_play, its_own_ties_are_one_way, later_preferences_only_narrow_the_play,
  ties_allow_any_schedule,
}
import ./optimum { best_schedule, best_score }
import ./own_rule { OwnRule }
import ./preference { Preference }
import ./puzzle { Puzzle }
import ./swapping { nothing_defeats, works_from_one_end }

pub type Ruling = right | wrong(sure_loss: Board)

pub fn ruling_on(own: OwnRule) -> Ruling {
  // A rule is only called right if no board in its tab defeats it.
  claim if result is :right {
    not own.goal.has_weights and works_from_one_end(own.rule) and every intervals: List<Interval> {
      if is_unweighted(intervals) { accept(own.rule, intervals) is none }
    }
  }

  // Any other rule gets a sure loss, on a board that its tab can show.
  claim if result is :wrong(board) {
    is_sure_loss(own.rule, board.intervals)
      and (own.goal.has_weights or is_unweighted(board.intervals))
  }

  // It only has weights if no board without them is a sure loss for the first preference alone.
  claim if result is :wrong(board) {
    is_unweighted(board.intervals) or needs_weights(own.rule.preferences[0])
  }

  first = own.rule.preferences[0]
  if not own.goal.has_weights and first is (:earliest_finish | :latest_start) {
    prove every intervals: List<Interval> {
      if is_unweighted(intervals) { accept(own.rule, intervals) is none }
    } by {
      nothing_defeats(own.rule, intervals)
    }

    return :right
  }

  trap = traps[Int(first)]
  proof a_trap_catches_later_preferences_too(trap, own.rule)
  proof if first is (:earliest_finish | :latest_start | :heaviest | :lightest) {
    only_weights_defeat(first)
  }

  :wrong(trap.board)
}

proof fn a_trap_catches_later_preferences_too(trap: Trap, rule: Rule) {
  require trap.rule.preferences == [rule.preferences[0]]
  claim is_sure_loss(rule, trap.board.intervals)

  prove every picks: List<Interval> {
    if could_play(rule, picks, trap.board.intervals) {
      score(picks) < best_score(trap.board.intervals)
    }
  } by {
    later_preferences_only_narrow_the_play(rule, trap.rule, picks, trap.board.intervals)
  }
}

spec fn needs_weights(only: Preference) -> Bool {
  every intervals: List<Interval> {
    if is_unweighted(intervals) { not is_sure_loss(Rule(only), intervals) }
  }
}

proof fn only_weights_defeat(only: Preference) {
  require only is (:earliest_finish | :latest_start | :heaviest | :lightest)
  claim needs_weights(only)

  prove every intervals: List<Interval> {
    if is_unweighted(intervals) { not is_sure_loss(Rule(only), intervals) }
  } by {
    if only is (:heaviest | :lightest) {
      ties_allow_any_schedule(Rule(only), best_schedule(intervals), intervals)
    } else {
      nothing_defeats(Rule(only), intervals)
      its_own_ties_are_one_way(Rule(only), intervals)
    }
  }
}

type Trap { rule: Rule, board: Board }
  claim is_sure_loss(@rule, @board.intervals)

// The build fails unless each of these is a sure loss.
const traps: List<Trap> = Preference.all.map(only => trap_for(only))

fn trap_for(only: Preference) -> Trap {
  (rule, board) = (Rule(only), board_against(only))
  found = accept(rule, board.intervals) else panic("a trap should defeat its rule")
  if not found.is_sure() { panic("a trap should be a sure loss") }
  Trap { rule, board }
}

fn board_against(only: Preference) -> Board {
  Board(match only {
    :earliest_start => lettered([(2, 16), (4, 10), (12, 20)])
    :latest_finish => lettered([(4, 12), (8, 22), (14, 20)])
    :shortest | :best_rate => lettered([(2, 11), (9, 14), (12, 22)])
    :longest | :most_overlaps => lettered([(2, 8), (6, 17), (15, 21)])
    :fewest_overlaps => return Puzzle.fewest_overlaps.solution() else panic("it's a wrong rule")
    :earliest_finish | :lightest => weighted([(3, 9, 1), (6, 18, 5)])
    :latest_start => weighted([(3, 15, 5), (12, 18, 1)])
    :heaviest => weighted([(2, 10, 3), (7, 16, 5), (13, 21, 3)])
  })
}
