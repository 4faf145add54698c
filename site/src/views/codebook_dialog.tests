import test_tabs { BrowserTab, css }
import ../play/player { open_desk, write }
import ../rules/codebook { meaning }
import ../rules/letter { Word }
import ../rules/sentences { Sentence }

with test_tabs

fn open_codebook() -> BrowserTab {
  tab = open_desk()
  tab.click("Codebook")
  tab
}

test "the codebook has the six verbs with their things, and then all the little words" {
  tab = open_codebook()
  relatives = "aunt, Honoria, colonel, granny, Cedric, him, her"
  expect tab.texts(css(".codebook :is(dt, dd, .little-words)")) == [
    "meet, wait",
    "bridge, lock, mill, station",
    "dig, search",
    "cave, quarry, mine, falls",
    "bring, pack, take",
    "rope, hammer, pick, spade",
    "start, leave, come",
    "dawn, lunch, tea, dark",
    "join, help",
    relatives,
    "avoid, dodge, duck, hide",
    relatives,
    "a, and, at, beside, for, from, I, in, me, my, on, out, shall, the, to, with, you",
  ]
  expect tab.has_text(css(".codebook"), "An hour may also follow the verbs for meeting and digging")
  expect tab.has_text(
    css(".codebook"),
    "“Him” or “her” means the relative whom that sentence is about.",
  )
}

// This doesn't use the rules' `bare`, since a change there could teach her a word too.
fn as_listed(word: Str) -> Text {
  word.replace("'s", "").replace(",", "").replace(".", "").replace("?", "").lower_ascii()
}

test "she knows every word that the codebook shows, and no other word on offer" {
  entries = open_codebook().texts(css(".codebook :is(dt, dd, .little-words)"))
  shown = entries.join(", ").words().list().map(as_listed)
  for sentence in Sentence.all {
    for text in shown + sentence.words() {
      is_known = meaning(Word { text, sentence, is_marked: true }) != :unknown
      expect is_known == shown.has(as_listed(text))
    }
  }

  expect shown.has("beside") and not shown.has("of") and not shown.has("up")
}

test "a little word is passed over only if the codebook lists it" {
  tab = open_desk()
  write(tab, [(:wait, "wait"), (:mill, "beside the mill")])
  expect tab.texts(css(".preview p"))[..3]
    == ["She will understand", "wait Beside the mill", "“Right! We meet at the mill.”"]
  for word in ["Beside", "of"] { tab.click(word) }
  expect tab.texts(css(".preview p"))[..3]
    == ["She won't understand", "wait of the mill", "“‘of’? That isn't in our codebook.”"]
}

test "the codebook fits the width of a small phone" {
  tab = open_desk()
  tab.resize(320, 568)
  tab.click("Codebook")
  box = tab.bounding_box(css("dialog"))
  expect box.x >= 0 and box.x + box.width <= 320 and not tab.overflows_horizontally(css("dialog"))
}

test "on a laptop, the whole of the Close button shows without scrolling" {
  tab = open_desk()
  tab.resize(1280, each(800, 700))
  tab.click("Codebook")
  (box, close) = (tab.bounding_box(css("dialog")), tab.bounding_box("Close"))
  expect box.y >= 0 and close.y + close.height <= box.y + box.height
}

test "the codebook lists her words, and they are underlined in a letter" {
  tab = open_desk()
  tab.click("Codebook")
  expect tab.texts(css("dt"))[2] == "bring, pack, take"
  expect tab.texts(css("dd"))[2] == "rope, hammer, pick, spade"
  tab.click("Close")
  write(tab, [(:meet_beast, ""), (:mill, "")])
  expect tab.texts(css(".known")) == ["meet", "Colonel", "Granny's,", "mill."]
}

test "on a small phone, the codebook opens at its top" {
  tab = open_desk()
  tab.resize(320, 568)
  tab.click("Codebook")
  expect tab.bounding_box(css("dialog h2")).y >= tab.bounding_box(css("dialog")).y
}
