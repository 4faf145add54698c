// A mishap rules something out for the rest of the week, and she refuses any order for it.
import test_tabs { css }
import ../rules/drafts { usual_week, written }
import ../rules/sentences { Sentence }
import ../rules/weeks { Week }
import ./player { copy_out, open_week, post_all, take_back, write }
import ./screen { asker, losses, stages }

with test_tabs

test "a flood is a surprise, is told of once, and stays on the map and the plan" {
  tab = open_week(:wet)
  post_all(tab, usual_week()[..2])
  copy_out(tab, usual_week()[2])
  expect tab.is_visible("meet at the bridge") and tab.count(css(".loss, .flood")) == 0
  tab.click("Post the letter")
  expect tab.texts(css(".mishap")) == [
    "Later. The bridge is flooded! The river has tired of going under it, and now goes over. So we can't meet at the bridge.",
  ]
  expect tab.texts(css(".overdue")) == [
    "And I must ask you again: Where shall we meet? You may have a sentence left over that would do.",
  ]
  tab.click("Write back")
  copy_out(tab, usual_week()[3])
  tab.click("Post the letter")
  expect tab.count(css(".mishap")) == 0 and tab.has_text(css(".overdue"), "Where shall we meet?")
  expect tab.is_visible("nowhere to meet") and losses(tab) == ["The bridge is flooded."]
  expect tab.count(css(".map [transform='translate(250 165)'] .flood")) == 1
  expect tab.count(css(".flood, .bull")) == 1
  expect (tab.attribute(css(".map"), "aria-label") else "").ends_with(" The bridge is flooded.")
}

test "taking Wednesday's letter back undoes the flood, and the next takes the new meeting place" {
  tab = open_week(:wet)
  post_all(tab, usual_week()[..3])
  expect losses(tab) == ["The bridge is flooded."]
  take_back(tab)
  expect losses(tab) == [] and tab.is_visible("meet at the bridge")
  write(tab, [(:meet_author, "meet"), (:mill, "mill")])
  tab.click("Post the letter")
  expect losses(tab) == ["The mill is flooded."] and tab.is_visible("nowhere to meet")
  expect asker(tab) == :aunt
}

test "she says why she refuses a lost thing, in the preview and in her reply" {
  (week, lines, complaint): (Week, List<(Sentence, Str)>, Str) = each(
    (
      Week.wet,
      [(:wait, "wait"), (:bridge, "bridge")],
      "We can't meet at the bridge. It is flooded, and I only have my width certificate.",
    ),
    (
      Week.bull,
      [(:search, "search"), (:quarry, "quarry")],
      "We can't dig at the quarry. The bull has it, and he was there first.",
    ),
    (
      Week.well,
      [(:bring, "bring"), (:hammer, "hammer")],
      "We can't bring the hammer. It is down the well, and does not come when called.",
    ),
  )
  tab = open_week(week)
  post_all(tab, [Sentence.mill, :cave, :pack].map(it => written([(it, "")])))
  write(tab, lines)
  expect tab.texts(css(".verdict, .thought")) == ["She will refuse", "“{complaint}”"]
  tab.click("Post it anyway")
  expect tab.texts(css(".lamp-news")) == [
    "Then I got out the lamp. I sat in the boot cupboard for an hour, thinking, “{complaint}” So I have done nothing.",
  ]
  expect tab.count(css(".plan .settled")) == 0
}

test "of two lost things in one message, she names the one that was lost first" {
  tab = open_week(:worst)
  post_all(tab, [Sentence.mill, :cave, :pack].map(it => written([(it, "")])))
  expect losses(tab) == ["The bull has the quarry.", "The bridge is flooded."]
  write(tab, [(:wait, "wait"), (:bridge, "bridge"), (:search, "search"), (:quarry, "quarry")])
  expect tab.texts(css(".verdict, .thought"))
    == ["She will refuse", "“We can't dig at the quarry. The bull has it, and he was there first.”"]
}

test "in the well week, a message about the hammer is refused whole, and still answers Granny" {
  tab = open_week(:well)
  post_all(tab, usual_week()[..2] + [written([(:pack, "")])])
  expect losses(tab) == ["The hammer is down the well."] and asker(tab) == :granny
  write(tab, [(:bring, "bring"), (:hammer, "hammer"), (:leave, "leave"), (:dawn, "dawn")])
  expect tab.is_visible("She will refuse") and tab.has_text(css(".thought"), "down the well")
  tab.click("Post it anyway")
  expect tab.is_visible("no tool") and tab.is_visible("no hour fixed, so teatime")
  expect tab.count(css(".silence")) == 0 and stages(tab) == [2, 2, 2, 5]
}
