import ../rules/plan { Plan, Ruse }
import ../rules/sentences { Sentence }
import ../rules/weeks { Week }
import ./reply { worries }

// The card party covers the bridge and the cave, and the hunt has reached the bridge too.
const busy = Family { heard: [:bridge, :lock, :cave, :spade, :rope, :pack, :tea] }
const caving = Plan { meeting: :bridge, site: :cave, tool: :rope }

fn day(plan: Plan) -> Outing { Outing { plan, family: busy } }

test "each relative plays the part that the plan leaves them" {
  expect cast(day(caving), :meeting) == [(:aunt, :blocking), (:colonel, :blocking)]
  expect cast(day(caving), :dig) == [(:aunt, :interrupting)]
  sly = day(Plan { ..caving, hour: :lunch, ruse: :avoid(:aunt) })
  expect cast(sly, :meeting) == [(:aunt, :avoided), (:colonel, :resting)]
  expect cast(day(Plan { ..caving, ruse: :join(:aunt) }), :dig) == [(:aunt, :helping)]
}

test "every promise falls due at home, and only those who were written about speak" {
  story = paragraphs(day(caving), :homecoming).join("\n")
  expect story.contains(
    "You promised Aunt Honoria to attend a card party, partner the Vicar and be lectured on opening leads."
  )
  expect story.contains("Your find is calcite") and story.contains("the eye of the Beast")
  expect not story.contains("Granny")
}

test "the dig begins with the tool that was brought" {
  expect paragraphs(day(caving), :dig)[0].starts_with("Winnie unwinds the rope")
  expect paragraphs(day(Plan { ..caving, tool: :pick }), :dig)[0]
    == "What the cave needs is a rope. What you have is a pick."
}

test "there is a story even if nothing was ever arranged" {
  expect Scene.all.map(scene => heading(day(Plan {}), scene))
    == ["The wrong place, at teatime", "The front drive", "Winnie's house, late that night"]
  expect paragraphs(day(Plan {}), :dig)[0].ends_with("It is gravel.")
}

test "with nowhere to dig, a meeting that nobody hinders loses no time" {
  expect paragraphs(day(Plan { meeting: :mill }), :meeting).last()
    == "It would be a clean getaway, if you had anywhere to get away to."
}

// A day on which each relative has heard the given number of sentences.
type Count = Int where 0 <= it <= 6

fn day_after(week: Week, plan: Plan, counts: (Count, Count, Count, Count)) -> Outing {
  var heard = List<Sentence>()
  for at, count in [counts.0, counts.1, counts.2, counts.3] {
    heard.extend(Sentence.all.filter(sentence => sentence.listener == Relative.all[at])[..count])
  }

  Outing { plan, family: Family { week, heard } }
}

test "the story tells of the trouble that her warnings named, and of no other" (
  week: Week,
  plan: Plan,
  counts: (Count, Count, Count, Count),
) {
  outing = day_after(week, plan, counts)
  warnings = worries(outing)
  held_up = warnings.first_where(it => it.contains("run into")) else ""
  interrupted = warnings.first_where(it => it.contains("interrupted by")) else ""
  (meeting, dig) = (paragraphs(outing, :meeting), paragraphs(outing, :dig))
  for relative in Relative.all {
    expect meeting.has(Text(telling(relative, :blocking))) == held_up.contains(relative.title)
    expect dig.has(Text(telling(relative, :interrupting))) == interrupted.contains(relative.title)
    expect dig.has(Text(telling(relative, :helping)))
      == (plan.ruse == :join(relative) and not warnings.any(it => it.contains("no crowd")))
  }

  expect meeting.has("Two hours of good digging are gone.") == (held_up != "")
  expect meeting.has("You are clean away.") == outing.earns(:getaway)
}

test "the dig's story says whether they were alone, and the find is as big as its stars" {
  expect paragraphs(day(caving), :dig)[1..] == [
    Text(telling(:aunt, :interrupting)),
    "You come away with a chip of something gray. Only the lamp will tell.",
  ]
  expect paragraphs(day(Plan { meeting: :mill, site: :falls, tool: :spade }), :dig)[1..] == [
    "You have the falls to yourselves.",
    "You come away with a fine lump of something gray. Only the lamp will tell.",
  ]
}

test "a relative with a head start admires the find, and is owed nothing" {
  outing = Outing { plan: caving, family: Family { ..busy, week: :wet } }
  story = paragraphs(outing, :homecoming).join("\n")
  expect story.contains("set beautifully") and not story.contains("You promised Granny")
}

test "promises made by silence fall due too, even to one who was never written about" {
  family = Family { week: :wet, heard: [:lock], unanswered: [:sea, :bunk] }
  expect paragraphs(Outing { plan: caving, family }, :homecoming)[1]
    == "You promised the Colonel to stand guard over the hens and give the Beast the top bunk. You promised Cedric to play the North Sea."
}

test "one who waits up is met at their hour, and can still be joined or avoided" {
  family = Family { ..busy, week: :wet }
  (ruse, encounter): (Ruse?, Encounter) = each(
    (none, Encounter.interrupting),
    (Ruse.join(:aunt), Encounter.helping),
    (Ruse.avoid(:aunt), Encounter.avoided),
  )
  plan = Plan { ..caving, hour: :dawn, ruse }
  expect cast(day(plan), :dig) == [(:aunt, :resting)]
  expect paragraphs(Outing { plan, family }, :dig)[1..3]
    == [Text(vigil(:aunt)), Text(telling(:aunt, encounter))]

  // At any other hour there is nothing to explain.
  later = Outing { plan: Plan { ..plan, hour: :dark }, family }
  expect paragraphs(later, :dig)[1] == telling(:aunt, encounter)
}

test "a meeting place that the flood took isn't said never to have been named" {
  unplanned = day(Plan {})
  expect paragraphs(unplanned, :meeting)[0].starts_with("You never told Winnie where to meet. You")
  flooded = Outing { ..unplanned, losses: [:flooded(:mill)] }
  expect paragraphs(flooded, :meeting)[0].contains("where to meet after the flood. You")
}
