import test_tabs { css, open_tab }
import ../play/player { choose_week, open_desk, open_week, post_all, start_over, write }
import ../play/screen { chosen_week, message, stages }
import ../rules/drafts { usual_week }

with test_tabs

test "newcomers begin in the first week, and each of the others has its head start" {
  tab = open_tab("/")
  expect tab.texts(css(".weeks b"))
    == ["First week", "Wet week", "Bull week", "Well week", "Worst week"]
  expect chosen_week(tab) == "First week" and stages(tab) == [0, 0, 0, 0]
  (choice, start): (Week, List<Int>) = each(
    (Week.wet, [0, 0, 2, 0]),
    (Week.bull, [0, 2, 0, 0]),
    (Week.well, [0, 0, 0, 2]),
    (Week.worst, [2, 0, 0, 0]),
  )
  choose_week(tab, choice)
  expect chosen_week(tab) == "{choice.title} week" and stages(tab) == start
}

test "choosing a week opens its first letter, keeps the draft, and outlasts a reload" {
  tab = open_desk()
  write(tab, [(:wait, "wait"), (:lock, "lock")])
  choose_week(tab, :bull)
  tab.reload()
  tab.click("Write back")
  expect chosen_week(tab) == "Bull week" and message(tab) == "wait lock"
  expect stages(tab) == [0, 3, 1, 0]
}

test "a posted letter settles the week until it is taken back or burned, which keeps the choice" {
  tab = open_week(:well)
  write(tab, [(:wait, "wait"), (:lock, "lock")])
  tab.click("Post the letter")
  expect tab.count(css(".weeks button:disabled")) == 5
  if each(false, true) { start_over(tab) } else { tab.click("Take my letter back") }
  expect tab.count(css(".weeks button:disabled")) == 0 and chosen_week(tab) == "Well week"
}

test "the list names both ways to another week, even on a phone, and so does starting over" {
  (width, height) = each((1280, 800), (390, 800))
  tab = open_desk()
  tab.resize(width, height)
  post_all(tab, usual_week()[..1])
  expect tab.texts(css(".weeks p"))
    == ["Take all your letters back to keep them for another week, or start over to burn them."]
  tab.click("Start over")
  expect tab.has_text(css("dialog"), "Taking all your letters back lets you keep them for another")
}
