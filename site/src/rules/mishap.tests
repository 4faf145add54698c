import ./drafts { played, usual_week, write_in, written }
import ./letter { Letter }

// Three letters in which nothing glows.
fn unmarked() -> List<Letter> {
  [written([(:mill, "")]), written([(:cave, "")]), written([(:pack, "")])]
}

test "each week's mishaps come on their days, and take the plan's answers" {
  letters = [
    written([(:wait, "wait"), (:lock, "lock")]),
    written([(:search, "search"), (:falls, "falls")]),
    written([(:pack, "pack"), (:spade, "spade")]),
  ]
  whole = Plan { meeting: :lock, site: :falls, tool: :spade }
  (week, by_wednesday, by_thursday, plan): (Week, List<Loss>, List<Loss>, Plan) = each(
    (Week.first, [], [], whole),
    (Week.wet, [], [:flooded(:lock)], Plan { ..whole, meeting: none }),
    (Week.bull, [:bull_at(:falls)], [:bull_at(:falls)], Plan { ..whole, site: none }),
    (Week.well, [], [:down_the_well(:spade)], Plan { ..whole, tool: none }),
    (Week.worst, [:bull_at(:falls)], [:bull_at(:falls), :flooded(:lock)], Plan { tool: :spade }),
  )
  expect played(letters[..1], week: week).outing().losses == []
  expect played(letters[..2], week: week).outing().losses == by_wednesday
  expect played(letters, week: week).outing().plan == plan
  expect played(letters + usual_week()[3..], week: week).outing().losses == by_thursday
}

test "with no answer to take, a mishap rules out the bridge, the quarry or the hammer" {
  expect played(unmarked(), week: :worst).outing().losses == [:bull_at(:quarry), :flooded(:bridge)]
  expect played(unmarked(), week: :well).outing().losses == [:down_the_well(:hammer)]
}

test "the forecast doesn't give a mishap away, and no earlier answer returns after it" {
  var game = played(usual_week()[..2], week: :wet)
  write_in(edit game, written([(:meet_author, "meet"), (:mill, "mill")]))
  expect game.forecast().plan.meeting == :mill and game.forecast().losses == []
  expect game.post() is not none
  expect game.outing().plan.meeting is none and game.outing().losses == [:flooded(:mill)]
  game.take_back()
  expect game.outing().plan.meeting == :bridge and game.outing().losses == []
}

test "she refuses the whole of a message that orders a lost thing, if it has no other fault" {
  var game = played(unmarked(), week: :wet)
  write_in(edit game, written([(:wait, "wait"), (:bridge, "bridge"), (:dawn, "dawn")]))
  expect game.reading() == :refused(:flooded(:bridge))
  expect game.forecast().plan == Plan {}
  game.add(:lock)
  game.toggle(:lock, 4)
  expect game.reading() == :muddled(:torn(:meet(:bridge), :meet(:lock)))
  game.remove(:bridge)
  expect game.forecast().plan == Plan { meeting: :lock, hour: :dawn }
}
