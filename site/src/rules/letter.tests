import json

fn glowing(letter: Letter) -> Text { letter.hidden().map(word => word.text).join(" ") }

fn meet_at_the_bridge() -> Letter {
  var letter = Letter()
  letter.add(:meet_beast)
  letter.add(:bridge)
  letter.toggle(:bridge, 10)
  letter.toggle(:meet_beast, 5)
  letter.toggle(:meet_beast, 4)
  letter
}

test "words glow in the order they are written, whichever was marked first" {
  expect glowing(meet_at_the_bridge()) == "meet the bridge."
}

test "a second touch rubs a mark out" {
  var letter = meet_at_the_bridge()
  letter.toggle(:meet_beast, 5)
  expect glowing(letter) == "meet bridge."
}

test "marks move with their sentence" {
  var letter = meet_at_the_bridge()
  letter.move(:bridge, 0)
  expect letter.visible() == [:bridge, :meet_beast]
  expect glowing(letter) == "bridge. meet the"
}

test "a sentence that is struck out and written again has no marks" {
  var letter = meet_at_the_bridge()
  letter.remove(:meet_beast)
  letter.add(:meet_beast)
  expect glowing(letter) == "bridge."
}

test "a sheet holds four sentences, and none of them twice" {
  var letter = Letter()
  for sentence in [Sentence.mill, :mill, :lock, :wait, :bridge, :station] { letter.add(sentence) }
  expect letter.visible() == [:mill, :lock, :wait, :bridge]
}

test "splitting a sentence into words loses nothing" {
  for sentence in Sentence.all { expect sentence.words().join(" ") == sentence.text }
}

test "a saved letter with the same sentence twice can't be read" {
  expect json.try_decode<Letter>(`{"lines":[{"sentence":"wait"},{"sentence":"mill"}]}`) is not none
  expect json.try_decode<Letter>(`{"lines":[{"sentence":"wait"},{"sentence":"wait"}]}`) is none
}

test "a saved mark that is on no word makes nothing glow" {
  letter = json.decode<Letter>(`{"lines":[{"sentence":"wait","marks":[-1,3,3,10]}]}`)
  expect glowing(letter) == "wait"
}
