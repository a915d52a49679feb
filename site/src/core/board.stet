import ./interval { Id, Interval, has_distinct_letters, is_unweighted }

// The intervals that the reader has laid out. Each letter has a row, which holds at most one.
pub type Board { pub readonly intervals: List<Interval> }
  claim every later in 0..@intervals.size {
    every earlier in 0..later { @intervals[earlier].id < @intervals[later].id }
  }

pub fn Board.new(intervals: [Interval]) -> Board {
  claim every interval in result.intervals { intervals.has(interval) }
  claim if has_distinct_letters(intervals) {
    every interval in intervals { result.intervals.has(interval) }
  }

  var board = Board { intervals: [] }
  for interval in intervals { board = board.placing(interval) }
  board
}

// Saved text can be edited by hand, so it's refused if it has weights that its tab can't show.
pub fn saved_board(saved: [Interval], has_weights: Bool) -> Board? {
  claim (result is not none) == (has_weights or is_unweighted(saved))

  if has_weights or saved.all(interval => interval.weight == 1) { Board(saved) } else { none }
}

pub fn Board.get(self, id: Id) -> Interval? { @intervals.first_where(each => each.id == id) }

// The board with this interval in its row, in place of any that was there.
pub fn Board.placing(self, interval: Interval) -> Board {
  claim result.intervals.has(interval)
  claim every other in @intervals { other.id == interval.id or result.intervals.has(other) }
  claim every other in result.intervals { other == interval or @intervals.has(other) }

  above = @intervals.filter(other => other.id < interval.id)
  below = @intervals.filter(other => other.id > interval.id)
  Board { intervals: above + [interval] + below }
}

pub fn Board.removing(self, id: Id) -> Board {
  Board { intervals: @intervals.filter(other => other.id != id) }
}
