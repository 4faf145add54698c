import ./drafts { perfect_week, played, written }

test "nothing is kept from a week that hasn't reached Saturday" {
  var cabinet = Cabinet()
  cabinet.keep(played(perfect_week(:quarry)[..4]))
  expect cabinet.best.is_empty()
}

test "a better week improves one site's find, and leaves the others alone" {
  var cabinet = Cabinet()
  cabinet.keep(played(perfect_week(:quarry)[..4] + [written([(:help_hunt, "")])]))
  cabinet.keep(played(perfect_week(:mine)))
  expect Site.all.map(site => cabinet.best.get(site) else -1) == [-1, 2, 4, -1]
  cabinet.keep(played(perfect_week(:quarry)))
  expect Site.all.map(site => cabinet.best.get(site) else -1) == [-1, 4, 4, -1]
}
