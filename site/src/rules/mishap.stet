// The accidents that force a change of plan in the harder weeks.
import ./plan { Order, Plan, Topic }
import ./sentences { Day }
import ./valley { Landmark, Site, Tool }
import ./weeks { Week }

pub type Mishap = flood | bull | well

// The mishap that her letter of that day tells of. Saturday has none.
pub table mishap_on(week: Week, day: Day?) -> Mishap? {
  :bull or :worst | some(:wednesday) => :bull
  :wet or :worst  | some(:thursday)  => :flood
  :well           | some(:thursday)  => :well
  _               | _                => none
}

// What a mishap has ruled out for the rest of the week.
pub type Loss = flooded(Landmark) | bull_at(Site) | down_the_well(Tool)

// The order that can no longer be carried out.
pub fn Loss.order(self) -> Order {
  match self {
    :flooded(landmark) => :meet(landmark)
    :bull_at(site) => :dig(site)
    :down_the_well(tool) => :bring(tool)
  }
}

// Takes an answer out of the plan. With none to take, it still rules something out.
pub fn Mishap.strike(self, edit plan: Plan) -> Loss {
  spec lost = result.order()
  claim match self {
    :flood => lost == :meet((old plan).meeting else :bridge)
    :bull => lost == :dig((old plan).site else :quarry)
    :well => lost == :bring((old plan).tool else :hammer)
  }

  // That question is open again, and the others keep their answers.
  claim every topic: Topic {
    plan.order_on(topic) == if topic == lost.topic() { none } else { (old plan).order_on(topic) }
  }

  match self {
    :flood => :flooded(plan.meeting.take() else :bridge)
    :bull => :bull_at(plan.site.take() else :quarry)
    :well => :down_the_well(plan.tool.take() else :hammer)
  }
}
