import ./drafts { perfect_week, played, usual_week, written }

test "nothing is kept from a week that hasn't reached Saturday" {
  var cabinet = Cabinet()
  cabinet.keep(played(perfect_week(:quarry)[..4]))
  expect cabinet.best.is_empty()
}

test "a better week improves one site's find, and leaves the others alone" {
  var cabinet = Cabinet()
  cabinet.keep(played(perfect_week(:quarry)[..4] + [written([(:help_hunt, "")])]))
  cabinet.keep(played(perfect_week(:mine)))
  expect Site.all.map(site => cabinet.best.get(site) else -1) == [-1, 2, 4, -1]
  cabinet.keep(played(perfect_week(:quarry)))
  expect Site.all.map(site => cabinet.best.get(site) else -1) == [-1, 4, 4, -1]
}

test "the weeks share the cabinet, and each keeps its own best" {
  var cabinet = Cabinet()
  for letters in [perfect_week(:quarry), usual_week()] { cabinet.keep(played(letters)) }
  cabinet.keep(played(usual_week(), week: :wet))
  expect Week.all.map(week => cabinet.by_week.get(week) else -1) == [4, 2, -1, -1, -1]
  expect Site.all.map(site => cabinet.best.get(site) else -1) == [-1, 4, -1, -1]
}
