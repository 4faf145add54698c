import test_tabs { css }
import ../play/player { open_desk, post, write }
import ../play/screen { message }

with test_tabs

test "choosing a sentence again takes it out of the letter" {
  tab = open_desk()
  write(tab, [(:wait, "wait"), (:mill, "mill")])
  tab.click(css("#offer-wait"))
  expect message(tab) == "mill"
}

test "the word bridge commits you to a card party, which grows from one reply to the next" {
  tab = open_desk()
  expect tab.texts(css("#offer-bridge small")) == ["Commits you to attend a card party"]
  write(tab, [(:wait, "wait"), (:bridge, "bridge")])
  post(tab)
  expect tab.texts(css("#offer-cave small")) == ["Commits you to partner the Vicar"]
  write(tab, [(:dig_helmet, "dig"), (:cave, "cave")])
  tab.click("Post the letter")
  expect tab.has_text(css(".report.aunt"), "there will be bridge on the bridge")
}
