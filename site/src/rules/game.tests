import json
import ./drafts { perfect_week, written }
import ./valley { Site }

fn after_monday() -> Game {
  var game = Game()
  game.draft = written([(:meet_beast, "meet"), (:bridge, "bridge")])
  expect game.send()
  game
}

test "one letter moves both plots" {
  outing = outing_after(after_monday().sent)
  expect outing.plan == Plan { meeting: :bridge }
  expect outing.family.heard == [:meet_beast, :bridge]
}

test "a muddled letter leaves the plan alone, but the family still acts on it" {
  var game = after_monday()
  game.draft = written([(:mill, "mill"), (:wait, "wait")])
  expect game.forecast().plan == Plan { meeting: :bridge }
  expect game.forecast().family.stage(:granny) == 2
}

test "leftover sentences stay on offer, and can change an earlier plan" {
  var game = after_monday()
  expect game.offered()[..6] == [:wait, :station, :lock, :mill, :meet_author, :quarry]
  expect game.offered().size == 12
  game.draft = written([(:wait, "wait"), (:mill, "mill")])
  expect game.forecast().plan == Plan { meeting: :mill }
}

test "a letter that is taken back keeps its marks" {
  var game = after_monday()
  game.take_back()
  expect game.today() == :monday
  expect game.draft == after_monday().sent[0]
}

test "a game reads back as it was saved" (game: Game) {
  expect json.try_decode<Game>(json.encode(game)) == game
}

test "every site can be dug for four stars, with sentences that are on offer" {
  for site in Site.all {
    var game = Game()
    for next in perfect_week(site) {
      expect next.visible().all(sentence => game.offered().has(sentence))
      game.draft = next
      expect game.send()
    }

    outing = outing_after(game.sent)
    expect game.today() is none and outing.plan.site == site and outing.stars() == 4
  }
}
