import test_tabs { css }
import ../player { go_home, open_desk, post_all }
import ../rules/drafts { perfect_week, written }
import ../rules/sentences { Sentence }

with test_tabs

test "a well-planned week ends with the Colonel's hunt digging up fluorite" {
  tab = open_desk()
  post_all(tab, perfect_week(:quarry))
  expect tab.texts(css(".plan li")) == [
    "meet at the station",
    "dig at the quarry",
    "bring the hammer",
    "start at teatime",
    "join the Colonel",
  ]
  expect tab.attribute(css(".route polyline"), "points") == "300,300 164,350 367,62"
  expect tab.is_visible("The station, at teatime")
    and tab.has_text(css("article"), "Cedric is resting")
  expect tab.count(css(".outdoors .coat")) == 0
  tab.click("On to the dig")
  expect tab.has_text(css("article"), "A pit trap!") and tab.count(css(".digger .colonel")) == 13
  tab.click("Carry it home")
  expect tab.is_visible("You found a whole barrowload of fluorite: 4 of 4 stars")
  expect tab.count(css(".picture .crystal")) == 9
  tab.click("Begin another week")
  expect tab.is_visible("Where shall we meet?") and tab.is_visible("nowhere to dig")
}

test "with Friday's marks rubbed out, the same hunt ruins the dig" {
  tab = open_desk()
  post_all(tab, perfect_week(:quarry))
  go_home(tab)
  for step in ["Rewrite Friday's letter", "help", "Post it anyway", "Set out", "On to the dig"] {
    tab.click(step)
  }

  expect tab.has_text(css("article"), "You are sat on by a pug.")
  tab.click("Carry it home")
  expect tab.is_visible("You found a pocketful of fluorite: 2 of 4 stars")
  expect tab.texts(css(".earned")) == ["A clean getaway", "The right tool"]
}

test "a week in which nothing glows ends in gravel" {
  tab = open_desk()
  post_all(tab, [Sentence.bridge, :cave, :spade, :dark, :avoid].map(it => written([(it, "")])))
  go_home(tab)
  expect tab.is_visible("You found some gravel: 0 of 4 stars")
}

test "the cabinet keeps the best find from a site, through a worse week and a reload" {
  tab = open_desk()
  post_all(tab, perfect_week(:quarry))
  expect not tab.is_visible("Your cabinet")
  go_home(tab)
  for step in ["Rewrite Friday's letter", "help", "Post it anyway", "Set out"] { tab.click(step) }
  go_home(tab)
  tab.click("Begin another week")
  tab.reload()
  expect tab.is_visible("Your cabinet")
  expect tab.texts(css(".shelf small"))
    == ["at the cave", "4 of 4 stars", "at the mine", "at the falls"]
}

test "the collectors are drawn as a hedge only where there is someone to avoid" {
  tab = open_desk()
  post_all(tab, perfect_week(:cave)[..4] + [written([(:avoid, "avoid her")])])
  expect tab.count(css(".collectors.hiding")) == 0
  tab.click("On to the dig")
  expect tab.count(css(".collectors.hiding")) == 1 and tab.count(css(".outdoors .coat.aunt")) == 1
}
