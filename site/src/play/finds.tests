// When a find goes into the cabinet, and when it counts as its week's best.
import test_tabs { css }
import ../rules/drafts { perfect_week, usual_week, written }
import ../rules/sentences { Sentence }
import ./player { copy_out, go_home, open_desk, open_week, post_all, post_anyway, start_over }
import ./screen { bests, cabinet }

with test_tabs

test "the cabinet keeps the best find from a site, through a worse week and a reload" {
  tab = open_desk()
  post_all(tab, perfect_week(:quarry))
  expect not tab.is_visible("Your cabinet")
  go_home(tab)
  for step in ["Rewrite Friday's letter", "help"] { tab.click(step) }
  post_anyway(tab)
  go_home(tab)
  start_over(tab, button: "Begin another week")
  tab.reload()
  expect tab.is_visible("Your cabinet")
  expect cabinet(tab) == ["at the cave", "4 of 4 stars", "at the mine", "at the falls"]
}

test "a week's best is recorded when its find is kept, for that week alone" {
  tab = open_week(:wet)
  post_all(tab, usual_week()[..4] + [written([(:meet_author, "meet"), (:station, "station")])])
  expect bests(tab) == [none, none, none, none, none]
  if each(false, true) { start_over(tab) } else { go_home(tab) }
  tab.reload()
  expect bests(tab) == [none, 2, none, none, none]
}

test "gravel is no find, so it isn't a week's best" {
  tab = open_desk()
  post_all(tab, [Sentence.bridge, :cave, :spade, :dark, :avoid].map(it => written([(it, "")])))
  go_home(tab)
  expect bests(tab) == [none, none, none, none, none]
}

test "a find of no stars is kept, unlike gravel" {
  var letters = [Sentence.bridge, :cave, :spade, :dark, :avoid].map(it => written([(it, "")]))
  letters[1] = written([(:dig_tables, "dig"), (:cave, "cave")])
  tab = open_desk()
  post_all(tab, letters)
  tab.click("On to the dig")
  expect tab.is_visible("What the cave needs is a rope. What you have is a teaspoon.")
  tab.click("Carry it home")
  expect tab.is_visible("You found a speck of calcite: 0 of 4 stars")
  expect cabinet(tab) == ["0 of 4 stars", "at the quarry", "at the mine", "at the falls"]
  expect bests(tab) == [0, none, none, none, none]
}

test "a reload starts Saturday's scenes again, and the find is only kept once it is home" {
  tab = open_desk()
  post_all(tab, usual_week())
  tab.click("On to the dig")
  tab.reload()
  expect tab.texts(css("article h2")) == ["The bridge, at dawn"]
  expect not tab.is_visible("Your cabinet")
  go_home(tab)
  tab.reload()
  expect tab.texts(css("article h2")) == ["The bridge, at dawn"]
  expect cabinet(tab) == ["at the cave", "3 of 4 stars", "at the mine", "at the falls"]
}

test "a find that was dug but not yet carried home outlasts starting over" {
  tab = open_desk()
  post_all(tab, perfect_week(:quarry))
  tab.click("On to the dig")
  expect tab.has_text(css("article"), "You come away with a whole barrowload")
  start_over(tab)
  expect tab.is_visible("4 of 4 stars")
}

test "once they have set out, rewriting Friday's letter keeps the find and the week's best" {
  tab = open_desk()
  post_all(tab, usual_week())
  if each(false, true) { tab.click("On to the dig") }
  tab.click("Rewrite Friday's letter")
  expect cabinet(tab) == ["at the cave", "3 of 4 stars", "at the mine", "at the falls"]
  expect bests(tab) == [3, none, none, none, none]
  start_over(tab)
  tab.reload()
  expect cabinet(tab)[1] == "3 of 4 stars" and bests(tab)[0] == 3
}

test "taking Friday's letter back before setting out keeps nothing" {
  tab = open_desk()
  post_all(tab, usual_week()[..4])
  copy_out(tab, usual_week()[4])
  for step in ["Post the letter", "Take my letter back"] { tab.click(step) }
  expect not tab.is_visible("Your cabinet") and bests(tab) == [none, none, none, none, none]
}
