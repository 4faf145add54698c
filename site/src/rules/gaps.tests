import ./drafts { played, written }
import ./sentences { Sentence }

test "gaps are only counted with the fifth letter, posted or drafted" {
  letters = [Sentence.bridge, :cave, :spade, :dark, :avoid].map(it => written([(it, "")]))
  all_three: List<Gap> = [:nowhere_to_dig, :nowhere_to_meet, :no_tool]
  posted = each(0..=5)
  game = played(letters[..posted])
  expect forecast_gaps(game) == if posted == 4 { all_three } else { [] }
  expect gaps_after(game.week, game.sent) == if posted == 5 { all_three } else { [] }
}
