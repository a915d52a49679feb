import ./interval { weighted }

test "a saved rule or board that its tab doesn't allow gives the starting one" {
  var workshop = Workshop()
  workshop.rules[:count] = each<List<Preference>>([], [:heaviest], [:shortest, :longest])
  workshop.boards[:count] = weighted([(0, 2, 5)])
  expect workshop.rule(:count).rule == Rule(:longest)
  expect workshop.board(:count) == Goal.count.starter()
}
