import test_tabs { css, open_tab }
import ../play/player { choose_week }

test "each harder week's letter tells of its head start, hints at its mishap and gives the rules"
    with test_tabs {
  (week, hints): (Week, List<Str>) = each(
    (Week.wet, ["Granny", "the mill", "river", "Thursday"]),
    (Week.bull, ["the Colonel", "the lock", "bull", "Wednesday"]),
    (Week.well, ["Cedric", "the station", "old well", "Thursday"]),
    (Week.worst, ["Aunt Honoria", "the bridge", "bull", "river", "Wednesday", "Thursday"]),
  )
  rules = ["gone for the week", "silence for yes", "holds three will wait up"]
  tab = open_tab("/")
  expect tab.has_text(css(".reply"), "the business with the piano")
  expect not rules.any(rule => tab.has_text(css(".reply"), rule))
  choose_week(tab, week)
  expect not tab.has_text(css(".reply"), "the business with the piano")
  expect hints.all(hint => tab.texts(css(".reply p"))[1..3].join(" ").contains(hint))
  expect rules.all(rule => tab.has_text(css(".reply"), rule))
}
