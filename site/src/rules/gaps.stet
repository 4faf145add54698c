// The questions that cost stars if the week's last letter leaves them unanswered.
import ./game { Game }
import ./letter { Letter }
import ./outing { Merit, Outing }
import ./plan { Topic }
import ./plots { outing_after }
import ./sentences { Day }
import ./weeks { Week }
import ./worry { worry_about }

// She warns of them in this order.
pub table Gap     | topic: Topic {
  nowhere_to_dig  | :site
  nowhere_to_meet | :meeting
  no_tool         | :tool
}

// What the plan lacks once these letters have arrived, if there are no more to come.
pub fn gaps_after(week: Week, letters: [Letter]) -> List<Gap> {
  spec plan = outing_after(week, letters).plan
  claim if letters.size != Day.all.size { result.is_empty() }
  claim if letters.size == Day.all.size {
    result.has(:nowhere_to_dig) == (plan.site is none)
      and result.has(:nowhere_to_meet) == (plan.meeting is none)
      and result.has(:no_tool) == (plan.tool is none)
  }

  if letters.size != Day.all.size { return [] }
  outing = outing_after(week, letters)
  Gap.all.filter(gap => outing.plan.order_on(gap.topic) is none)
}

// What it will lack if the draft is posted as it is.
pub fn forecast_gaps(game: Game) -> List<Gap> {
  claim if game.today() != :friday { result.is_empty() }

  gaps_after(game.week, game.sent + [game.draft])
}

// The stars that she says a gap will cost.
spec fn costs(gap: Gap, merit: Merit) -> Bool {
  match gap {
    :nowhere_to_dig => true
    :nowhere_to_meet => merit == :getaway
    :no_tool => merit == :tool
  }
}

// On Friday no star but the crowd's is lost without a warning, and no warning is a false alarm.
pub proof fn friday_holds_no_surprise(game: Game, merit: Merit) {
  require game.today() == :friday

  spec is_warned_of = worry_about(game.forecast(), merit) is not none
    or any gap in forecast_gaps(game) { costs(gap, merit) }
  claim if is_warned_of { not game.forecast().earns(merit) }
  claim if not is_warned_of and merit != :crowd { game.forecast().earns(merit) }
}
