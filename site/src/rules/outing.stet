// Saturday, when the expedition meets the family's schemes.
import ./family { Family }
import ./plan { Plan }
import ./sentences { Relative }
import ./valley { Point }

pub const max_stars = 4

pub type Stars = Int where 0 <= it <= max_stars

// The four things that can go right. Each earns a star.
pub table Merit | title: Str {
  getaway       | "A clean getaway"
  peace         | "An undisturbed dig"
  tool          | "The right tool"
  crowd         | "A crowd to dig for you"
}

pub data Outing { plan: Plan, family: Family }

// Whose schemes will be at a place when the collectors are.
pub fn Outing.met_at(self, place: Point) -> List<Relative> {
  @family.found_at(place, @plan.starting_hour())
}

// Who stops the collectors where they meet. Joining someone there only gets them put to work.
pub fn Outing.in_the_way(self) -> List<Relative> {
  claim every relative in result { is_fair_catch(self, relative) }

  meeting = @plan.meeting else return []
  @met_at(meeting.at).filter(relative => @plan.ruse != :avoid(relative))
}

// Who interrupts the dig.
pub fn Outing.interrupters(self) -> List<Relative> {
  claim every relative in result { is_fair_catch(self, relative) and @helper() != relative }

  site = @plan.site else return []
  @met_at(site.at)
    .filter(relative => @plan.ruse != :avoid(relative) and @plan.ruse != :join(relative))
}

// Nobody is caught by a relative whom they never wrote about, or whom they arranged to avoid.
spec fn is_fair_catch(outing: Outing, relative: Relative) -> Bool {
  outing.plan.ruse != :avoid(relative)
    and outing.family.heard.any(sentence => sentence.listener == relative)
}

// Whose crowd digs for the collectors, in the belief that it is part of the scheme.
pub fn Outing.helper(self) -> Relative? {
  site = try @plan.site
  if @plan.ruse is some(:join(relative)) and @met_at(site.at).has(relative) {
    relative
  } else {
    none
  }
}

pub fn Outing.earns(self, merit: Merit) -> Bool {
  site = @plan.site else return false
  match merit {
    :getaway => @plan.meeting is not none and @in_the_way().is_empty()
    :peace => @interrupters().is_empty()
    :tool => @plan.tool == site.tool
    :crowd => @helper() is not none
  }
}

pub fn Outing.stars(self) -> Stars { Merit.all.count(merit => @earns(merit)) }
