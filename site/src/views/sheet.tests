import test_tabs { BrowserTab, css }
import ../play/player { open_desk, strike_out, touch_word, write }
import ../play/screen { message }
import ../rules/sentences { Sentence }

with test_tabs

fn handle(sentence: Sentence) -> Text {
  css(".lines li:has(#line-{sentence.name}) > button:first-child")
}

fn row(position: Int) -> Text { css(".lines li:nth-child({position + 1})") }

fn desk_with_three_lines() -> BrowserTab {
  tab = open_desk()
  write(tab, [(:bridge, "bridge"), (:wait, "wait"), (:mill, "beside")])
  tab
}

test "a sentence that is dragged to any other line lands there, with its marks" {
  (sentence, to, expected) = each(
    (Sentence.bridge, 1, "wait bridge Beside"),
    (Sentence.bridge, 2, "wait Beside bridge"),
    (Sentence.wait, 0, "wait bridge Beside"),
    (Sentence.wait, 2, "bridge Beside wait"),
    (Sentence.mill, 0, "Beside bridge wait"),
    (Sentence.mill, 1, "bridge Beside wait"),
  )
  tab = desk_with_three_lines()
  tab.drag(handle(sentence), row(to))
  expect message(tab) == expected
  tab.reload()
  expect message(tab) == expected
}

test "a drag that is called off moves nothing" {
  tab = desk_with_three_lines()
  tab.hover(handle(:bridge))
  tab.pointer_down()
  tab.point_at(row(2), 20.0, 20.0)
  tab.press("escape")
  tab.pointer_up()
  expect message(tab) == "bridge wait Beside"
}

test "a finger can drag a sentence on a phone" {
  tab = desk_with_three_lines()
  tab.resize(360, 740)
  tab.finger_down(handle(:wait), 5.0, 5.0)
  tab.finger_move(row(0), 5.0, 5.0)
  tab.finger_up()
  expect message(tab) == "wait bridge Beside"
}

test "touching one of two like words marks that one alone" {
  tab = open_desk()
  write(tab, [(:meet_beast, ""), (:mill, "")])
  touch_word(tab, :meet_beast, 8)
  expect tab.texts(css(".word[aria-pressed=true]")) == ["the"]
  expect tab.texts(css("#line-meet_beast [aria-pressed=true] + .word")) == ["Colonel"]
}

test "a message that is back to front is mended by moving a sentence" {
  tab = open_desk()
  write(tab, [(:bridge, "bridge"), (:wait, "wait")])
  expect tab.has_text(css(".thought"), "back to front")
  tab.focus(css(".lines li:has(#line-bridge) > button:first-child"))
  for key in ["space", "down", "space"] { tab.press(key) }
  expect message(tab) == "wait bridge"
  expect tab.is_visible("She will understand")
}

test "an empty sheet can't be posted, and a full one takes no more until a line is struck out" {
  tab = open_desk()
  expect tab.is_disabled(css(".seal"))
  write(tab, [(:wait, "wait"), (:mill, "mill"), (:lock, ""), (:bridge, "")])
  expect tab.is_visible("4 of 4 sentences") and tab.is_disabled(css("#offer-station"))
  strike_out(tab, [:mill])
  expect message(tab) == "wait"
  expect not tab.is_disabled(css("#offer-station"))
}
