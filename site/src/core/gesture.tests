fn dragged(grip: Grip, from: F64, to: F64) -> (Int, Int) {
  held = Interval { id: 0, start: 4, end: 9 }
  outcome = Drag { pointer: 1, grip, held, from, to }.outcome()
  (outcome.start, outcome.end)
}

test "a drag moves an interval by whole hours, and keeps it inside the day" {
  expect dragged(:body, 6.0, 6.4) == (4, 9) and dragged(:body, 6.0, 8.6) == (7, 12)
  expect dragged(:body, 6.0, -90.0) == (0, 5) and dragged(:body, 6.0, 90.0) == (19, 24)
}

test "one end can't be dragged past the other" {
  expect dragged(:start, 4.0, 2.0) == (2, 9) and dragged(:start, 4.0, 20.0) == (8, 9)
  expect dragged(:end, 9.0, 30.0) == (4, 24) and dragged(:end, 9.0, 0.0) == (4, 5)
}

test "an interval can be drawn in either direction, or off the edge" {
  expect dragged(:blank, 2.2, 6.8) == (2, 7) and dragged(:blank, 6.8, 2.2) == (2, 7)
  expect dragged(:blank, 23.9, 30.0) == (23, 24) and dragged(:blank, 0.1, -5.0) == (0, 1)
}

expect new_interval(3, 10.5) == Interval { id: 3, start: 9, end: 12 }
expect new_interval(3, 23.9) == Interval { id: 3, start: 21, end: 24 }
