// The best find from each site, which all the weeks share, and the best that each week has done.
import json { Json }
import ./game { Game }
import ./outing { Stars }
import ./sentences { Day }
import ./valley { Site }
import ./weeks { Week }

pub type Cabinet {
  pub readonly best: Map<Site, Stars> = Map(),
  // The most stars that a find from each week has had.
  pub readonly by_week: Map<Week, Stars> = Map(),
}

pub Cabinet is Json

pub fn Cabinet.new(
  take best: Map<Site, Stars> = Map(),
  take by_week: Map<Week, Stars> = Map(),
) -> Cabinet {
  Cabinet { best, by_week }
}

// Keeps what a week's expedition found. Before Saturday there is nothing to keep.
pub fn Cabinet.keep(edit self, game: Game) {
  spec saturday = game.outing()
  spec dug = if game.sent.size == Day.all.size { saturday.plan.site } else { none }
  claim if dug is some(site) { @best.get(site) is some(kept) and kept >= saturday.stars() }

  // A worse week never costs a collector a specimen.
  claim every site, before in old @best { @best.get(site) is some(kept) and kept >= before }

  // Whatever is new was dug up this Saturday, and has just the stars that it earned.
  claim every site, kept in @best {
    (old @best).get(site) == kept or (dug == site and kept == saturday.stars())
  }

  // The week that was played is credited with the find, and no other.
  claim every week: Week {
    spec before = (old @by_week).get(week)
    @by_week.get(week)
      == if dug is not none and week == game.week {
        some(max(before else 0, saturday.stars()))
      } else {
        before
      }
  }

  if game.today() is not none { return }
  outing = game.outing()
  site = outing.plan.site else return
  @best[site] = max(@best.get(site) else 0, outing.stars())
  @by_week[game.week] = max(@by_week.get(game.week) else 0, outing.stars())
}
