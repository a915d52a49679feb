// The rules that the page offers for breaking, with the boards that go with them.
import ./board { Board }
import ./greedy { Rule }
import ./interval { is_unweighted, lettered, weighted }

pub table Puzzle  | rule: Rule             | has_weights: Bool | title: Str {
  earliest_start  | Rule(:earliest_start)  | false             | "Earliest start first"
  shortest        | Rule(:shortest)        | false             | "Shortest first"
  fewest_overlaps | Rule(:fewest_overlaps) | false             | "Fewest overlaps first"
  earliest_finish | Rule(:earliest_finish) | false             | "Earliest finish first"
  weighted_finish | Rule(:earliest_finish) | true              | "Earliest finish, with weights"
  heaviest        | Rule(:heaviest)        | true              | "Heaviest first"
  best_rate       | Rule(:best_rate)       | true              | "Most per hour first"
}

pub const unweighted_puzzles = Puzzle.all.filter(puzzle => not puzzle.has_weights)
pub const weighted_puzzles = Puzzle.all.filter(puzzle => puzzle.has_weights)

// A board that the rule gets right, for the reader to spoil.
pub fn Puzzle.starter(self) -> Board {
  claim @has_weights or is_unweighted(result.intervals)

  Board(match self {
    :earliest_start => lettered([(1, 4), (3, 12), (7, 10), (11, 15), (14, 19), (19, 23)])
    :shortest => lettered([(0, 6), (2, 5), (7, 13), (11, 19), (18, 22), (19, 24)])
    :fewest_overlaps => lettered([(0, 5), (3, 8), (6, 11), (9, 15), (13, 18), (16, 21), (19, 24)])
    :earliest_finish | :weighted_finish => lettered([
      (0, 3), (1, 6), (4, 9), (7, 11), (5, 13), (10, 14), (12, 17), (16, 20), (13, 22), (18, 24),
    ])
    :heaviest => weighted([(0, 5, 2), (3, 11, 8), (9, 14, 3), (14, 19, 5), (17, 23, 2)])
    :best_rate => weighted([(0, 4, 6), (2, 9, 4), (9, 12, 4), (11, 19, 2), (19, 23, 2)])
  })
}

// The coach's own counterexample, for a reader who has run out of hints.
pub fn Puzzle.solution(self) -> Board? {
  Board(match self {
    :earliest_start => lettered([(1, 4), (0, 9), (7, 10), (11, 15), (14, 19), (19, 23)])
    :shortest => lettered([(0, 6), (5, 8), (7, 13), (11, 19), (18, 22), (19, 24)])
    :fewest_overlaps => lettered([
      (0, 5), (3, 8), (6, 11), (9, 15), (13, 18), (16, 21), (19, 24), (4, 8), (3, 7), (16, 20),
      (17, 21),
    ])
    :earliest_finish => return none
    :weighted_finish => weighted([(0, 3, 1), (1, 6, 5), (4, 9, 1), (7, 11, 1), (12, 17, 2)])
    :heaviest => weighted([(0, 5, 5), (3, 11, 8), (9, 14, 6), (14, 19, 5), (17, 23, 2)])
    :best_rate => weighted([(0, 4, 6), (2, 9, 8), (9, 12, 4), (11, 19, 2), (19, 23, 2)])
  })
}

pub fn Puzzle.can_be_broken(self) -> Bool { @solution() is not none }
