import ./interval { lettered, weighted }

test "a counterexample is kept after its board has moved on" {
  var notebook = Notebook()
  found = lettered([(0, 3), (2, 4), (3, 6)])
  notebook.write(:shortest, Board(found))
  notebook.write(:shortest, Board([]))
  expect notebook.counterexample(:shortest)?.intervals == found
  expect notebook.counterexample(:earliest_start) is none
}

test "a forged counterexample isn't believed" {
  var notebook = Notebook()
  notebook.finds[:shortest] = lettered([(0, 3), (2, 4)])
  notebook.finds[:earliest_finish] = weighted([(0, 1, 1), (0, 2, 2)])
  expect notebook.counterexample(:shortest) is none
  expect notebook.counterexample(:earliest_finish) is none
}
