// Only Winnie knows both plots, so only she can see where they will cross.
import ./outing { Merit, Outing }
import ./sentences { Relative }
import ./valley { Landmark, Site, Tool }

pub type Worry =
  | held_up(Landmark, by_whom: List<Relative>)
  | interrupted(Site, by_whom: List<Relative>)
  | wrong_tool(Tool, Site)
  | no_crowd(Relative)

// Whether the plan says enough to try for a star. What it leaves out is a gap, and not a worry.
pub spec fn tries_for(outing: Outing, merit: Merit) -> Bool {
  outing.plan.site is not none and match merit {
    :getaway => outing.plan.meeting is not none
    :peace => true
    :tool => outing.plan.tool is not none
    :crowd => outing.plan.ruse is some(:join(_))
  }
}

// What she can see coming between the collectors and a star.
pub fn worry_about(outing: Outing, merit: Merit) -> Worry? {
  // There are no false alarms, and no star that was tried for is lost without a warning.
  claim if result is not none { not outing.earns(merit) }
  claim if result is none { outing.earns(merit) == tries_for(outing, merit) }

  // She names the right people, places and tool.
  claim if result is some(worry) {
    match worry {
      :held_up(landmark, relatives) => merit == :getaway
        and outing.plan.meeting == landmark
        and relatives == outing.in_the_way()
        and not relatives.is_empty()
      :interrupted(site, relatives) => merit == :peace
        and outing.plan.site == site
        and relatives == outing.interrupters()
        and not relatives.is_empty()
      :wrong_tool(tool, site) =>
        merit == :tool and outing.plan.tool == tool and outing.plan.site == site
      :no_crowd(relative) => merit == :crowd and outing.plan.ruse == :join(relative)
    }
  }

  plan = outing.plan
  match merit {
    :getaway if not outing.in_the_way().is_empty() =>
      :held_up(try plan.meeting, outing.in_the_way())
    :peace if not outing.interrupters().is_empty() =>
      :interrupted(try plan.site, outing.interrupters())
    :tool if not outing.earns(:tool) => :wrong_tool(try plan.tool, try plan.site)
    :crowd if outing.helper() is none => if plan.ruse is some(:join(relative)) {
      :no_crowd(relative)
    } else {
      none
    }
    else => none
  }
}
