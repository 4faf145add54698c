// Saturday, when the expedition meets the family's schemes.
import ./family { Family, is_encouraged, rest_hour }
import ./mishap { Loss }
import ./plan { Plan }
import ./sentences { Relative }
import ./valley { Point }

pub const max_stars = 4

pub type Stars = Int where 0 <= it <= max_stars

// The four things that can go right. Each earns a star.
pub table Merit | title: Str {
  getaway       | "A clean getaway"
  peace         | "An undisturbed dig"
  tool          | "The right tool"
  crowd         | "A crowd to dig for you"
}

pub data Outing { plan: Plan, family: Family, losses: List<Loss> = [] }

// Whose schemes will be at a place when the collectors are.
pub fn Outing.met_at(self, place: Point) -> List<Relative> {
  @family.found_at(place, @plan.starting_hour())
}

// Whether a relative's scheme has reached a place, and isn't resting when the collectors come.
pub spec fn is_waiting_at(outing: Outing, relative: Relative, place: Point) -> Bool {
  outing.family.covers(relative, place)
    and (rest_hour(relative) != (outing.plan.hour else :tea) or outing.family.waits_up(relative))
}

// Whether a relative would be resting when the collectors come, but for what they were promised.
pub fn Outing.is_kept_up(self, relative: Relative) -> Bool {
  rest_hour(relative) == @plan.starting_hour() and @family.waits_up(relative)
}

pub spec fn blocks(outing: Outing, relative: Relative) -> Bool {
  outing.plan.meeting is some(meeting)
    and is_waiting_at(outing, relative, meeting.at)
    and outing.plan.ruse != :avoid(relative)
}

pub spec fn interrupts(outing: Outing, relative: Relative) -> Bool {
  outing.plan.site is some(site)
    and is_waiting_at(outing, relative, site.at)
    and outing.plan.ruse != :avoid(relative)
    and outing.plan.ruse != :join(relative)
}

pub spec fn helps(outing: Outing, relative: Relative) -> Bool {
  outing.plan.site is some(site)
    and is_waiting_at(outing, relative, site.at)
    and outing.plan.ruse == :join(relative)
}

// Who stops the collectors where they meet. Joining someone there only gets them put to work.
pub fn Outing.in_the_way(self) -> List<Relative> {
  claim every relative: Relative { result.has(relative) == blocks(self, relative) }
  claim every relative in result { is_fair_catch(self, relative) }

  meeting = @plan.meeting else return []
  @met_at(meeting.at).filter(relative => @plan.ruse != :avoid(relative))
}

// Who interrupts the dig.
pub fn Outing.interrupters(self) -> List<Relative> {
  claim every relative: Relative { result.has(relative) == interrupts(self, relative) }
  claim every relative in result { is_fair_catch(self, relative) and @helper() != relative }

  site = @plan.site else return []
  @met_at(site.at)
    .filter(relative => @plan.ruse != :avoid(relative) and @plan.ruse != :join(relative))
}

// Nobody is caught by a relative who had no encouragement, or whom they arranged to avoid.
spec fn is_fair_catch(outing: Outing, relative: Relative) -> Bool {
  outing.plan.ruse != :avoid(relative) and is_encouraged(outing.family, relative)
}

// Whose crowd digs for the collectors, in the belief that it is part of the scheme.
pub fn Outing.helper(self) -> Relative? {
  claim every relative: Relative { (result == relative) == helps(self, relative) }

  site = try @plan.site
  if @plan.ruse is some(:join(relative)) and @met_at(site.at).has(relative) {
    relative
  } else {
    none
  }
}

pub fn Outing.earns(self, merit: Merit) -> Bool {
  // With nowhere to dig, there are no stars at all.
  claim result
    == (@plan.site is some(site) and match merit {
      :getaway => @plan.meeting is not none
        and every relative: Relative { not blocks(self, relative) }
      :peace => every relative: Relative { not interrupts(self, relative) }
      :tool => @plan.tool == site.tool
      :crowd => any relative: Relative { helps(self, relative) }
    })

  site = @plan.site else return false
  match merit {
    :getaway => @plan.meeting is not none and @in_the_way().is_empty()
    :peace => @interrupters().is_empty()
    :tool => @plan.tool == site.tool
    :crowd => @helper() is not none
  }
}

pub fn Outing.stars(self) -> Stars {
  claim result
    == [Merit.getaway, :peace, :tool, :crowd].sum(merit => if @earns(merit) { 1 } else { 0 })

  Merit.all.count(merit => @earns(merit))
}
