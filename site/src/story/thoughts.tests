import test_tabs { css }
import ../play/player { open_desk, write }
import ../rules/sentences { Sentence }

with test_tabs

test "each kind of complaint is the same in the preview and her reply, and she does nothing" {
  (lines, complaint): (List<(Sentence, Str)>, Str) = each(
    ([(:wait, "")], "Nothing glows. Is this just a letter?"),
    ([(:wait, "i to")], "All little words, and nothing to do."),
    ([(:wait, "wait"), (:lock, "lock hens")], "‘hens’? That isn't in our codebook."),
    ([(:mill, "mill")], "‘mill’, yes, but what am I to do about it? I need a verb first."),
    (
      [(:mill, "mill"), (:wait, "wait")],
      "‘mill’ and then ‘wait’? That's back to front. The verb goes first.",
    ),
    ([(:wait, "wait")], "‘wait’… Where? What? Who? Each verb needs a thing of its own after it."),
    ([(:meet_author, "meet cedric")], "‘meet’ and ‘cedric’? Those don't go together."),
    (
      [(:wait, "wait"), (:bridge, "bridge"), (:mill, "mill")],
      "Do we meet at the bridge or meet at the mill? We can't do both.",
    ),
  )
  tab = open_desk()
  write(tab, lines)
  expect tab.texts(css(".verdict")) == ["She won't understand"]
  expect tab.texts(css(".thought")) == ["“{complaint}”"]
  tab.click("Post it anyway")
  expect tab.texts(css(".lamp-news")) == [
    "Then I got out the lamp. I sat in the boot cupboard for an hour, thinking, “{complaint}” So I have done nothing.",
  ]
  expect tab.count(css(".plan .settled")) == 0 and tab.is_visible("nowhere to meet")
}

test "she doesn't call a message back to front if turning it round wouldn't help" {
  tab = open_desk()
  write(tab, [(:meet_beast, "colonel"), (:wait, "wait"), (:lock, "lock")])
  expect tab.texts(css(".thought"))
    == ["“‘colonel’, yes, but what am I to do about it? I need a verb first.”"]
}

test "she doesn't say that a message stops when it goes on" {
  tab = open_desk()
  write(tab, [(:wait, "wait"), (:meet_beast, "meet"), (:bridge, "bridge")])
  expect tab.texts(css(".thought"))
    == ["“‘wait’… Where? What? Who? Each verb needs a thing of its own after it.”"]
}
