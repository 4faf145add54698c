import ../rules/plan { Plan }

// The card party covers the bridge and the cave, and the hunt has reached the bridge too.
const busy = Family { heard: [:bridge, :lock, :cave, :spade, :rope, :pack, :tea] }
const caving = Plan { meeting: :bridge, site: :cave, tool: :rope }

fn day(plan: Plan) -> Outing { Outing { plan, family: busy } }

test "each relative plays the part that the plan leaves them" {
  expect cast(day(caving), :meeting) == [(:aunt, :blocking), (:colonel, :blocking)]
  expect cast(day(caving), :dig) == [(:aunt, :interrupting)]
  sly = day(Plan { ..caving, hour: :lunch, ruse: :avoid(:aunt) })
  expect cast(sly, :meeting) == [(:aunt, :avoided), (:colonel, :resting)]
  expect cast(day(Plan { ..caving, ruse: :join(:aunt) }), :dig) == [(:aunt, :helping)]
}

test "every promise falls due at home, and only those who were written about speak" {
  story = paragraphs(day(caving), :homecoming).join("\n")
  expect story.contains(
    "You promised Aunt Honoria to attend a card party, partner the Vicar and be lectured on opening leads."
  )
  expect story.contains("Your find is calcite") and story.contains("the eye of the Beast")
  expect not story.contains("Granny")
}

test "the dig begins with the tool that was brought" {
  expect paragraphs(day(caving), :dig)[0].starts_with("Winnie unwinds the rope")
  expect paragraphs(day(Plan { ..caving, tool: :pick }), :dig)[0]
    == "What the cave needs is a rope. What you have is a pick."
}

test "there is a story even if nothing was ever arranged" {
  expect Scene.all.map(scene => heading(day(Plan {}), scene))
    == ["The wrong place, at teatime", "The front drive", "Winnie's house, late that night"]
  expect paragraphs(day(Plan {}), :dig)[0].ends_with("It is gravel.")
}
