// Rules of play that span several steps or compare two games. These functions are here for their
// claims, and the page calls none of them.
import ./game { Game, heard_in }
import ./letter { Letter }
import ./plan { Topic }
import ./plots { outing_after }
import ./sentences { Day }
import ./weeks { Week }

// Taking back any number of letters, and posting as many untouched, leaves the game as it was.
pub fn take_back_and_post_again(edit game: Game, letters: Size) {
  require letters <= game.sent.size

  claim game == old game

  if letters == 0 { return }
  game.take_back()
  take_back_and_post_again(edit game, letters - 1)
  _ = game.post()
  prove game.sent == (old game).sent
  prove every line in (old game).draft.lines { not heard_in(game.sent).has(line.sentence) }
  prove game.draft.lines == (old game).draft.lines
  prove every day: Day { game.aside.get(day) == (old game).aside.get(day) }
}

// Whatever is put aside, the same things have happened, are on offer and are forecast.
pub proof fn aside_counts_for_nothing(game: Game, other: Game) {
  require game.week == other.week and game.sent == other.sent and game.draft == other.draft

  claim game.outing() == other.outing() and game.family_question() == other.family_question()
  claim game.forecast() == other.forecast() and game.reading() == other.reading()
  claim game.offered() == other.offered()
}

// The plan takes up every order that she accepted in a letter, and keeps its other answers.
pub proof fn orders_reach_the_plan(game: Game, topic: Topic) {
  spec orders = game.reading().orders()
  spec answer = game.forecast().plan.order_on(topic)
  claim every order in orders {
    if order.topic() == topic { answer == order }
  }

  claim if not orders.any(order => order.topic() == topic) {
    answer == game.outing().plan.order_on(topic)
  }
}

// However the same sentences are marked, the family does the same, and asks the same questions.
pub proof fn family_ignores_marks(week: Week, letters: [Letter], remarked: [Letter]) {
  require letters.size == remarked.size
  require every at in 0..letters.size { letters[at].visible() == remarked[at].visible() }

  spec (family, other) = (outing_after(week, letters).family, outing_after(week, remarked).family)
  claim family == other
  claim every day: Day { family.question_on(day) == other.question_on(day) }

  if not letters.is_empty() {
    family_ignores_marks(week, letters[..letters.size - 1], remarked[..letters.size - 1])
  }
}
