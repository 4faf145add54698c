import json
import ./drafts { perfect_week, played, write_in, written }
import ./plan { Plan }
import ./valley { Site }

fn after_monday() -> Game {
  var game = Game()
  write_in(edit game, written([(:meet_beast, "meet"), (:bridge, "bridge")]))
  expect game.post() is not none
  game
}

test "one letter moves both plots" {
  outing = after_monday().outing()
  expect outing.plan == Plan { meeting: :bridge }
  expect outing.family.heard == [:meet_beast, :bridge]
}

test "a muddled letter leaves the plan alone, but the family still acts on it" {
  var game = after_monday()
  write_in(edit game, written([(:mill, "mill"), (:wait, "wait")]))
  expect game.forecast().plan == Plan { meeting: :bridge }
  expect game.forecast().family.stage(:granny) == 2
}

test "leftover sentences stay on offer, and can change an earlier plan" {
  var game = after_monday()
  expect game.offered()[..6] == [:wait, :station, :lock, :mill, :meet_author, :quarry]
  expect game.offered().size == 12
  write_in(edit game, written([(:wait, "wait"), (:mill, "mill")]))
  expect game.forecast().plan == Plan { meeting: :mill }
}

test "a letter that is taken back keeps its marks" {
  var game = after_monday()
  game.take_back()
  expect game.today() == :monday
  expect game.draft == after_monday().sent[0]
}

test "a game reads back as it was saved" (game: Game) {
  expect json.try_decode<Game>(json.encode(game)) == game
}

test "every site can be dug for four stars, with sentences that are on offer" {
  for site in Site.all {
    var game = Game()
    for next in perfect_week(site) {
      expect next.visible().all(sentence => game.offered().has(sentence))
      write_in(edit game, next)
      expect game.post() is not none
    }

    outing = game.outing()
    expect game.today() is none and outing.plan.site == site and outing.stars() == 4
  }
}

// The text of a saved game. Each letter is given as the names of its sentences.
fn save(sent: [Str], draft: Str) -> Text {
  "\{\"sent\":[{sent.map(saved_letter).join(",")}],\"draft\":{saved_letter(draft)}}"
}

fn saved_letter(names: Str) -> Text {
  "\{\"lines\":[{names.words().list().map(name => "\{\"sentence\":\"{name}\"}").join(",")}]}"
}

fn loads(sent: [Str], draft: Str) -> Bool { json.try_decode<Game>(save(sent, draft)) is not none }

test "a saved game loads only if it could have been played" {
  week: [Str] = ["wait", "mine", "pick", "tea", "hide"]
  expect loads([], "") and loads([], "wait mill lock bridge") and loads(week, "")
  expect loads(["wait"], "mine mill") and loads(week[..4], "hide")

  // A sentence comes before its day.
  expect not loads([], "hide") and not loads(["wait"], "pick") and not loads(["mine", "wait"], "")

  // A sentence is used twice.
  expect not loads([], "wait wait") and not loads(["wait"], "wait")
  expect not loads(["wait", "mine", "wait"], "")

  // A letter is empty, too long or too late.
  expect not loads([""], "") and not loads([], "wait mill lock bridge station")
  expect not loads(week, "mill") and not loads(week + ["mill"], "")
}

test "a sentence that is used up, or whose day hasn't come, can't be written" {
  var game = after_monday()
  for sentence in [Sentence.bridge, :pick, :mine] { game.add(sentence) }
  expect game.draft.visible() == [:mine]
}

test "on every day, the draft is edited just as a loose letter would be" {
  day = each(0..5)
  week = perfect_week(:mine)
  var game = played(week[..day]), letter = copy week[day]
  write_in(edit game, letter)
  [first, second] = letter.visible() else panic("each letter has two sentences")
  game.move(first, 1)
  letter.move(first, 1)
  game.toggle(second, 0)
  letter.toggle(second, 0)
  expect game.draft == letter and letter.visible() == [second, first]
  game.remove(first)
  letter.remove(first)
  expect game.draft == letter
}

test "going back puts aside a letter for each day, and posting brings each back in its turn" {
  week = perfect_week(:mine)
  var game = played(week)
  for _ in 0..5 { game.take_back() }
  expect Day.all.map(day => copy game.aside.get(day)) == [none, week[1], week[2], week[3], week[4]]
  for day, letter in week {
    expect game.draft == letter and game.aside.size == 4 - day and game.post() is not none
  }

  expect game == played(week)
}

test "a letter comes back without the sentences that were posted while it was put aside" {
  (is_posted, left): (Bool, List<(Sentence, Str)>) = each(
    (false, [(:wait, "wait"), (:mill, "mill"), (:lock, "lock")]),
    (true, [(:wait, "wait"), (:lock, "lock")]),
  )
  var game = after_monday()
  write_in(edit game, written([(:wait, "wait"), (:mill, "mill"), (:lock, "lock")]))
  game.take_back()

  // Writing a sentence and striking it out again costs nothing.
  game.add(:mill)
  if not is_posted { game.remove(:mill) }
  expect game.post() == if is_posted { some([Sentence.mill]) } else { some([]) }
  expect game.draft == written(left) and game.aside.is_empty()
}

test "a letter whose every sentence has been posted comes back as an empty sheet" {
  var game = after_monday()
  write_in(edit game, written([(:wait, "wait")]))
  game.take_back()
  game.add(:wait)
  expect game.post() == some([:wait]) and game.draft == Letter() and game.aside.is_empty()
}

test "a saved letter loads only if it could have been put aside" {
  (day, names, is_sound): (Str, Str, Bool) = each(
    ("wednesday", "pick mill", true),
    ("friday", "wait", true),
    ("monday", "mill", false),
    ("tuesday", "mill", false),
    ("saturday", "mill", false),
    ("wednesday", "", false),
    ("wednesday", "hide", false),
  )
  text =
    `{"sent":[` + saved_letter("wait") + `],"aside":[["` + day + `",` + saved_letter(names) + "]]}"
  expect (json.try_decode<Game>(text) is not none) == is_sound
}
