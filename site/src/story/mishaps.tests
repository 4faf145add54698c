import test_tabs { css }
import ../play/player { copy_out, open_week, post_all, write }
import ../play/screen { losses }
import ../rules/drafts { usual_week, written }
import ../rules/sentences { Sentence }
import ../rules/valley { Landmark, Site, Tool }
import ../rules/weeks { Week }

test "the news of each loss opens with the thing that was lost" {
  for it in Landmark.all {
    expect calamity(:flooded(it)).starts_with("The {it.name} is flooded!")
  }

  for it in Site.all { expect calamity(:bull_at(it)).contains(" the {it.name}! ") }
  for it in Tool.all {
    expect calamity(:down_the_well(it)).starts_with("The {it.name} has fallen down the well!")
  }
}

test "a flood is a surprise, is told of once, and stays on the map and the plan" with test_tabs {
  tab = open_week(:wet)
  post_all(tab, usual_week()[..2])
  copy_out(tab, usual_week()[2])
  expect tab.is_visible("meet at the bridge") and tab.count(css(".loss, .flood")) == 0
  tab.click("Post the letter")
  expect tab.texts(css(".mishap")) == [
    "Later. The bridge is flooded! The river has tired of going under it, and now goes over. So we can't meet at the bridge.",
  ]
  expect tab.texts(css(".overdue")) == [
    "And I must ask you again: Where shall we meet? You may have a sentence left over that would do.",
  ]
  tab.click("Write back")
  copy_out(tab, usual_week()[3])
  tab.click("Post the letter")
  expect tab.count(css(".mishap")) == 0 and tab.has_text(css(".overdue"), "Where shall we meet?")
  expect tab.is_visible("nowhere to meet") and losses(tab) == ["The bridge is flooded."]
  expect tab.count(css(".map [transform='translate(250 165)'] .flood")) == 1
  expect tab.count(css(".flood, .bull")) == 1
  expect (tab.attribute(css(".map"), "aria-label") else "").ends_with(" The bridge is flooded.")
}

test "she says why she refuses a lost thing, in the preview and in her reply" with test_tabs {
  (week, lines, complaint): (Week, List<(Sentence, Str)>, Str) = each(
    (
      Week.wet,
      [(:wait, "wait"), (:bridge, "bridge")],
      "We can't meet at the bridge. It is flooded, and I only have my width certificate.",
    ),
    (
      Week.bull,
      [(:search, "search"), (:quarry, "quarry")],
      "We can't dig at the quarry. The bull has it, and he was there first.",
    ),
    (
      Week.well,
      [(:bring, "bring"), (:hammer, "hammer")],
      "We can't bring the hammer. It is down the well, and does not come when called.",
    ),
  )
  tab = open_week(week)
  post_all(tab, [Sentence.mill, :cave, :pack].map(it => written([(it, "")])))
  write(tab, lines)
  expect tab.texts(css(".verdict, .thought")) == ["She will refuse", "“{complaint}”"]
  tab.click("Post it anyway")
  expect tab.texts(css(".lamp-news")) == [
    "Then I got out the lamp. I sat in the boot cupboard for an hour, thinking, “{complaint}” So I have done nothing.",
  ]
  expect tab.count(css(".plan .settled")) == 0
}

test "of two lost things in one message, she names the one that was lost first" with test_tabs {
  tab = open_week(:worst)
  post_all(tab, [Sentence.mill, :cave, :pack].map(it => written([(it, "")])))
  expect losses(tab) == ["The bull has the quarry.", "The bridge is flooded."]
  write(tab, [(:wait, "wait"), (:bridge, "bridge"), (:search, "search"), (:quarry, "quarry")])
  expect tab.texts(css(".verdict, .thought"))
    == ["She will refuse", "“We can't dig at the quarry. The bull has it, and he was there first.”"]
}
