// What comes of the letters. Winnie's plan and the family's schemes are the two plots.
import ./family { Family }
import ./letter { Letter }
import ./mishap { Mishap, mishap_on }
import ./outing { Outing }
import ./plan { Plan }
import ./reading { consider }
import ./sentences { Day }
import ./weeks { Week }

// The day that it is once so many letters have been posted. This is none on Saturday.
pub fn day_after(posted: Size) -> Day? {
  if posted < Day.all.size { Day.all[posted] } else { none }
}

// What that day's letter does to both plots.
pub fn on_arrival(before: Outing, day: Day?, letter: Letter) -> Outing {
  var outing = copy before
  outing.plan = before.plan.following(consider(letter.hidden(), before.losses).orders())
  outing.family.hear(day, letter.visible())
  outing
}

// How things stand once a mishap, if there is one, has struck.
pub fn in_spite_of(mishap: Mishap?, take outing: Outing) -> Outing {
  if mishap is some(it) { outing.losses.push(it.strike(edit outing.plan)) }
  outing
}

// What a mishap has ruled out is never in the plan.
pub spec fn keeps_clear_of_losses(outing: Outing) -> Bool {
  every loss in outing.losses { outing.plan.order_on(loss.order().topic()) != loss.order() }
}

// Where both plots stand when she answers the last of these letters.
pub fn outing_after(week: Week, letters: [Letter]) -> Outing {
  // Nothing is planned, heard or lost before the first letter. Other claims say what each adds.
  claim if letters.last() is some(last) {
    spec before = outing_after(week, letters[..letters.size - 1])
    result == in_spite_of(
      mishap_on(week, day_after(letters.size)),
      on_arrival(before, day_after(letters.size - 1), last),
    )
  } else {
    result
      == Outing { plan: Plan {}, family: Family { week, heard: [], unanswered: [] }, losses: [] }
  }

  claim result.family.week == week
  claim keeps_clear_of_losses(result)

  // The first week has no mishap, and no question to leave unanswered.
  claim if week == :first {
    result.losses.is_empty() and result.family.unanswered.is_empty()
  }

  latest = letters.last() else return Outing { plan: Plan {}, family: Family { week, heard: [] } }
  earlier = letters[..letters.size - 1]
  arrived = on_arrival(outing_after(week, earlier), day_after(earlier.size), latest)
  in_spite_of(mishap_on(week, day_after(letters.size)), arrived)
}
