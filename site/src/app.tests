import test_tabs { css, open_tab }
import ./play/player { open_desk, post, strike_out, write }
import ./play/screen { message }

with test_tabs

test "the preview shows the marked words in written order, and how she takes them" {
  tab = open_desk()
  write(tab, [(:meet_beast, "the meet"), (:bridge, "bridge")])
  expect tab.texts(css(".word[aria-pressed=true]")) == ["meet", "the", "bridge."]
  expect tab.texts(css(".preview p"))
    == ["She will understand", "meet the bridge", "“Right! We meet at the bridge.”"]
  tab.click("Beast")
  expect tab.texts(css(".preview p"))
    == ["She won't understand", "meet the Beast bridge", "“‘beast’? That isn't in our codebook.”"]
  tab.click("Beast")
  expect tab.is_visible("She will understand")
}

test "a message that is back to front is mended by moving a sentence" {
  tab = open_desk()
  write(tab, [(:bridge, "bridge"), (:wait, "wait")])
  expect tab.has_text(css(".thought"), "back to front")
  tab.focus(css(".lines li:has(#line-bridge) > button:first-child"))
  for key in ["space", "down", "space"] { tab.press(key) }
  expect message(tab) == "wait bridge"
  expect tab.is_visible("She will understand")
}

test "she doesn't call a message back to front if turning it round wouldn't help" {
  tab = open_desk()
  write(tab, [(:meet_beast, "colonel"), (:wait, "wait"), (:lock, "lock")])
  expect tab.texts(css(".thought"))
    == ["“‘colonel’, yes, but what am I to do about it? I need a verb first.”"]
}

test "she doesn't say that a message stops when it goes on" {
  tab = open_desk()
  write(tab, [(:wait, "wait"), (:meet_beast, "meet"), (:bridge, "bridge")])
  expect tab.texts(css(".thought"))
    == ["“‘wait’… Where? What? Who? Each verb needs a thing of its own after it.”"]
}

test "an empty sheet can't be posted, and a full one takes no more until a line is struck out" {
  tab = open_desk()
  expect tab.is_disabled(css(".seal"))
  write(tab, [(:wait, "wait"), (:mill, "mill"), (:lock, ""), (:bridge, "")])
  expect tab.is_visible("4 of 4 sentences") and tab.is_disabled(css("#offer-station"))
  strike_out(tab, [:mill])
  expect message(tab) == "wait"
  expect not tab.is_disabled(css("#offer-station"))
}

test "choosing a sentence again takes it out of the letter" {
  tab = open_desk()
  write(tab, [(:wait, "wait"), (:mill, "mill")])
  tab.click(css("#offer-wait"))
  expect message(tab) == "mill"
}

test "her reply tells what the family did about the letter, and what she did about the message" {
  tab = open_desk()
  write(tab, [(:wait, "wait"), (:bridge, "bridge")])
  tab.click("Post the letter")
  reports = tab.texts(css(".report p"))
  expect reports.size == 2 and reports[0].ends_with("a pan or two of jam on Saturday.")
  expect reports[1].ends_with("There is to be a small card party on Saturday.")
  expect tab.has_text(css(".lamp-news"), "We meet at the bridge.")
  expect tab.is_visible("Where shall we dig?") and tab.count(css(".reply .worry")) == 0
}

test "marking the same letter differently changes her answer, but not the family's" {
  tab = open_desk()
  write(tab, [(:meet_beast, "meet"), (:lock, "lock")])
  tab.click("Post the letter")
  reports = tab.texts(css(".report"))
  expect tab.has_text(
    css(".reply .worry"),
    "At the lock we shall run into the Colonel's Beast hunt.",
  )
  tab.click("Take my letter back")
  tab.click("meet")
  tab.click("Post it anyway")
  expect tab.texts(css(".report")) == reports
  expect tab.has_text(css(".lamp-news"), "So I have done nothing.")
}

test "the breakfast table fills up with the things of whoever was written about" {
  tab = open_desk()
  write(tab, [(:wait, ""), (:mill, ""), (:bridge, "")])
  tab.click("Post it anyway")
  expect ["aunt", "colonel", "granny", "cedric"].map(name => tab.count(css(".pile.{name} > g")))
    == [1, 0, 3, 0]
}

test "the lamp brings out the hint in her postscript" {
  tab = open_tab("/")
  expect tab.count(css("mark")) == 0
  tab.click("Lamp")
  expect tab.texts(css("mark")) == ["family", "will", "believe", "everything"]
}

test "the codebook lists her words, and they are underlined in a letter" {
  tab = open_desk()
  tab.click("Codebook")
  expect tab.texts(css("dt"))[2] == "bring, pack, take"
  expect tab.texts(css("dd"))[2] == "rope, hammer, pick, spade"
  tab.click("Close")
  write(tab, [(:meet_beast, ""), (:mill, "")])
  expect tab.texts(css(".known")) == ["meet", "Colonel", "Granny's,", "mill."]
}

test "on a small phone, the codebook opens at its top" {
  tab = open_desk()
  tab.resize(320, 568)
  tab.click("Codebook")
  expect tab.bounding_box(css("dialog h2")).y >= tab.bounding_box(css("dialog")).y
}

test "she asks again about a question that was missed, until leftover sentences answer it" {
  tab = open_desk()
  write(tab, [(:lock, "")])
  tab.click("Post it anyway")
  expect tab.has_text(css(".overdue"), "told me: Where shall we meet? You")
  tab.click("Write back")
  tab.click("Left over from earlier days (6)")
  write(tab, [(:wait, "wait"), (:bridge, "bridge"), (:dig_helmet, "dig"), (:quarry, "quarry")])
  expect tab.texts(css(".thought")) == ["“Right! We meet at the bridge, and dig at the quarry.”"]
  tab.click("Post the letter")
  expect tab.count(css(".overdue")) == 0
}

test "her letter and the desk fit a phone" {
  tab = open_tab("/")
  tab.resize(360, 740)
  expect not tab.overflows_horizontally(css("html"))
  tab.click("Write back")
  write(tab, [(:meet_beast, "meet"), (:station, "station")])
  expect not tab.overflows_horizontally(css("html"))
}

test "clicking about at random breaks nothing" {
  set_time_limit(120s)
  open_desk().run_random_steps(150)
}

test "the word bridge commits you to a card party, which grows from one reply to the next" {
  tab = open_desk()
  expect tab.texts(css("#offer-bridge small")) == ["Commits you to attend a card party"]
  write(tab, [(:wait, "wait"), (:bridge, "bridge")])
  post(tab)
  expect tab.texts(css("#offer-cave small")) == ["Commits you to partner the Vicar"]
  write(tab, [(:dig_helmet, "dig"), (:cave, "cave")])
  tab.click("Post the letter")
  expect tab.has_text(css(".report.aunt"), "there will be bridge on the bridge")
}

test "choosing a week leaves the keyboard in the list, and posting takes it to the next screen" {
  tab = open_desk()
  tab.resize(390, 800)
  tab.focus(css("#week-bull"))
  tab.press("enter")
  expect tab.has_text(css(".reply"), "Farmer Gudge's bull") and tab.is_focused(css("#week-bull"))
  tab.click("Write back")
  write(tab, [(:wait, "wait"), (:bridge, "bridge")])
  tab.hover("Post the letter")
  expect tab.bounding_box(css("#room")).y < 0
  tab.click("Post the letter")
  expect tab.is_visible("Where shall we dig?")
  expect tab.bounding_box(css("#room")).y == 0 and tab.is_focused(css("#screen"))
}
