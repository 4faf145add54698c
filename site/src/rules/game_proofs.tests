import ./drafts { played, winning }

test "from any day of any week, going back and posting again leaves the game as it was" {
  (week, ahead) = (Week.all[each(0..5)], each(0..=5))
  var game = played(winning(week), week: week)
  for _ in 0..ahead { game.take_back() }
  before = copy game
  for letters in 0..=5 - ahead {
    take_back_and_post_again(edit game, letters)
    expect game == before
  }
}
