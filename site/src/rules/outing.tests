// The card party covers the bridge and the cave, and the hunt covers the lock.
const busy = Family { heard: [:bridge, :cave, :spade, :lock, :rope] }
const caving = Plan { meeting: :bridge, site: :cave, tool: :rope, hour: :dark }

fn merits(plan: Plan) -> List<Merit> {
  outing = Outing { plan, family: busy }
  Merit.all.filter(merit => outing.earns(merit))
}

test "one scheme can spoil both the meeting and the dig" {
  outing = Outing { plan: caving, family: busy }
  expect outing.in_the_way() == [:aunt] and outing.interrupters() == [:aunt]
  expect outing.stars() == 1
}

test "the right hour or the right disguise gets past a scheme" {
  expect merits(Plan { ..caving, hour: :dawn }) == [:getaway, :peace, :tool]
  expect merits(Plan { ..caving, ruse: :avoid(:aunt) }) == [:getaway, :peace, :tool]
  expect merits(Plan { ..caving, ruse: :avoid(:colonel) }) == [:tool]
}

test "joining a scheme helps at the dig, and not where they meet" {
  joining = Plan { ..caving, ruse: :join(:aunt) }
  expect merits(joining) == [:peace, :tool, :crowd]
  expect merits(Plan { ..joining, meeting: :mill }) == [:getaway, :peace, :tool, :crowd]
}

test "a crowd that is asleep or elsewhere can't dig" {
  expect not merits(Plan { ..caving, ruse: :join(:aunt), hour: :dawn }).has(:crowd)
  expect not merits(Plan { ..caving, ruse: :join(:colonel) }).has(:crowd)
}

test "a question that was never settled earns nothing" {
  early = Plan { ..caving, hour: :dawn }
  expect merits(Plan { ..early, meeting: none }) == [:peace, :tool]
  expect merits(Plan { ..early, tool: none }) == [:getaway, :peace]
  expect merits(Plan { ..early, site: none }) == []
}

test "the wrong tool earns nothing" { expect merits(Plan { ..caving, tool: :spade }) == [] }
