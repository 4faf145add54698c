import test_tabs { css }
import ../play/player { open_desk, write }

with test_tabs

test "her reply tells what the family did about the letter, and what she did about the message" {
  tab = open_desk()
  write(tab, [(:wait, "wait"), (:bridge, "bridge")])
  tab.click("Post the letter")
  reports = tab.texts(css(".report p"))
  expect reports.size == 2 and reports[0].ends_with("a pan or two of jam on Saturday.")
  expect reports[1].ends_with("There is to be a small card party on Saturday.")
  expect tab.has_text(css(".lamp-news"), "We meet at the bridge.")
  expect tab.is_visible("Where shall we dig?") and tab.count(css(".reply .worry")) == 0
}

test "marking the same letter differently changes her answer, but not the family's" {
  tab = open_desk()
  write(tab, [(:meet_beast, "meet"), (:lock, "lock")])
  tab.click("Post the letter")
  reports = tab.texts(css(".report"))
  expect tab.has_text(
    css(".reply .worry"),
    "At the lock we shall run into the Colonel's Beast hunt.",
  )
  tab.click("Take my letter back")
  tab.click("meet")
  tab.click("Post it anyway")
  expect tab.texts(css(".report")) == reports
  expect tab.has_text(css(".lamp-news"), "So I have done nothing.")
}

test "she asks again about a question that was missed, until leftover sentences answer it" {
  tab = open_desk()
  write(tab, [(:lock, "")])
  tab.click("Post it anyway")
  expect tab.has_text(css(".overdue"), "told me: Where shall we meet? You")
  tab.click("Write back")
  tab.click("Left over from earlier days (6)")
  write(tab, [(:wait, "wait"), (:bridge, "bridge"), (:dig_helmet, "dig"), (:quarry, "quarry")])
  expect tab.texts(css(".thought")) == ["“Right! We meet at the bridge, and dig at the quarry.”"]
  tab.click("Post the letter")
  expect tab.count(css(".overdue")) == 0
}

test "the breakfast table fills up with the things of whoever was written about" {
  tab = open_desk()
  write(tab, [(:wait, ""), (:mill, ""), (:bridge, "")])
  tab.click("Post it anyway")
  expect ["aunt", "colonel", "granny", "cedric"].map(name => tab.count(css(".pile.{name} > g")))
    == [1, 0, 3, 0]
}
