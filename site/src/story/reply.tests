import ../rules/drafts { written }
import ../rules/plan { Plan }
import ../rules/valley { Landmark, Site }

test "the news names each place in the sentence that brings a scheme to it" {
  places =
    Landmark.all.map(it => (Text(it.name), it.at)) + Site.all.map(it => (Text(it.name), it.at))
  for relative in Relative.all {
    sentences = Sentence.all.filter(sentence => sentence.listener == relative)
    for count, report in breakfast_news(Family { heard: [] }, sentences) {
      (before, after) =
        (Family { heard: sentences[..count] }, Family { heard: sentences[..count + 1] })
      growth = report.text.strip_prefix(reaction(report.sentence)) else panic("no reaction")
      for (name, at) in places {
        expect growth.contains("the {name}")
          == (after.covers(relative, at) and not before.covers(relative, at))
      }
    }
  }
}

test "she worries about everything that will go wrong, and nothing else" {
  family = Family { heard: [:bridge, :cave, :spade, :lock, :rope, :pack, :tea] }
  plan = Plan { meeting: :bridge, site: :cave, tool: :pick, ruse: :join(:granny) }
  expect worries(Outing { plan, family }) == [
    "At the bridge we shall run into Aunt Honoria's card party and the Colonel's Beast hunt.",
    "At the cave we shall be interrupted by Aunt Honoria's card party.",
    "A pick is no use at the cave, where we need a rope.",
    "Granny won't be at the dig when we are, so there is no crowd to join.",
  ]
  mended = Plan { meeting: :mill, site: :cave, tool: :rope, ruse: :join(:aunt) }
  expect worries(Outing { plan: mended, family }) == []
}

test "she reports on every order in a message" {
  letter = written([(:wait, "wait"), (:lock, "lock"), (:pack, "pack"), (:hammer, "hammer")])
  expect lamp_news(letter, [])
    == "We meet at the lock. I have bought the lock-keeper's silence with a fossil. We bring the hammer. It is in my violin case. My practice is said to have improved."
}
