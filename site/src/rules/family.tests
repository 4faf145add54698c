import ./valley { Landmark, Site }

// The places that a scheme covers once its owner has heard `count` sentences.
fn covered(relative: Relative, count: Int) -> Text {
  family = Family { heard: Sentence.all.filter(it => it.listener == relative)[..count] }
  landmarks = Landmark.all.filter(it => family.covers(relative, it.at)).map(it => Text(it.name))
  sites = Site.all.filter(it => family.covers(relative, it.at)).map(it => Text(it.name))
  (landmarks + sites).join(" ")
}

fn spread(relative: Relative) -> Text {
  [2, 3, 4, 5].map(count => covered(relative, count)).join(", ")
}

test "from its second sentence on, a scheme swallows one more place with each" {
  expect spread(:aunt) == "bridge, bridge cave, bridge station cave, bridge station cave quarry"
  expect spread(:colonel) == "lock, lock quarry, bridge lock quarry, bridge lock quarry mine"
  expect spread(:granny) == "mill, mill mine, lock mill mine, lock mill mine falls"
  expect spread(:cedric) == "station, station falls, mill station falls, mill station cave falls"
}

test "a scheme is harmless after one sentence, and stops growing after five" {
  relative = each(Relative.aunt, Relative.colonel, Relative.granny, Relative.cedric)
  expect covered(relative, 0) == "" and covered(relative, 1) == ""
  expect covered(relative, 8) == covered(relative, 5)
}

test "two schemes can share a place, and each is away at its own hour" {
  family = Family { heard: [:bridge, :cave, :lock, :quarry, :pack, :rope] }
  expect family.found_at(Landmark.bridge.at, :tea) == [:aunt, :colonel]
  expect family.found_at(Landmark.bridge.at, :dawn) == [:colonel]
  expect family.found_at(Landmark.bridge.at, :lunch) == [:aunt]
}

test "the scheme at the lowest stage asks, and ties go by seniority" {
  (heard, asker): (List<Sentence>, Relative) = each(
    ([], Relative.aunt),
    ([:bridge], Relative.colonel),
    ([:bridge, :lock], Relative.cedric),
    ([:bridge, :lock, :station, :cave, :quarry, :falls], Relative.aunt),
    ([:bridge, :lock, :station, :cave, :quarry, :falls, :spade, :pack], Relative.granny),
  )
  family = Family { week: :wet, heard }
  expect Day.all.map(day => family.question_on(day)?.asker) == [none, asker, none, asker, none]
  expect family.question_on(none) is none
  expect Day.all.all(day => Family { heard }.question_on(day) is none)
}

test "any sentence of their own answers, and silence grows a scheme by two stages" {
  (sentences, stage): (List<Sentence>, Int) = each(([:mine, :cave], 1), ([:mine, :falls], 2))
  var family = Family { week: :wet, heard: [] }
  family.hear(:tuesday, sentences)
  expect family.stage(:aunt) == stage and family.unanswered.size == stage - 1
}

test "silence doesn't grow a scheme past the fifth stage" {
  family = Family { heard: [:bridge, :cave, :spade, :dark], unanswered: [:parrot] }
  expect family.stage(:aunt) == 5
}

test "three promises keep a relative up in a harder week, and a head start is none" {
  two = Family { week: :wet, heard: [:wait, :mill] }
  expect two.promises(:granny) == 2 and two.found_at(Landmark.mill.at, :dark) == []
  three = each(Family { ..two, heard: [:wait, :mill, :mine] }, Family { ..two, unanswered: [:jar] })
  expect three.promises(:granny) == 3 and three.found_at(Landmark.mill.at, :dark) == [:granny]
  expect Family { ..three, week: :first }.found_at(Landmark.mill.at, :dark) == []
}
