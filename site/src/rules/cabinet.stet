// The best find from each site, which is kept from one week to the next.
import json { Json }
import ./game { Game }
import ./outing { Stars }
import ./sentences { Day }
import ./valley { Site }

pub type Cabinet { pub readonly best: Map<Site, Stars> = Map() }

pub Cabinet is Json

pub fn Cabinet.new() -> Cabinet { Cabinet {} }

// The finds that can still be read from a damaged save.
pub fn Cabinet.salvage(saved: json.Node) -> Cabinet {
  entries = saved.at("best").as_list() else return Cabinet()
  finds = entries.filter_map(entry => json.try_decode<(Site, Stars)>(entry.json()))
  Cabinet { best: Map.of(finds, find => find) }
}

// Keeps what a week's expedition found. Before Saturday there is nothing to keep.
pub fn Cabinet.keep(edit self, game: Game) {
  spec saturday = game.outing()
  spec dug = if game.sent.size == Day.all.size { saturday.plan.site } else { none }
  claim if dug is some(site) { @best.get(site) is some(kept) and kept >= saturday.stars() }

  // A worse week never costs a collector a specimen.
  claim every site, before in old @best { @best.get(site) is some(kept) and kept >= before }

  // Whatever is new was dug up this Saturday, and has just the stars that it earned.
  claim every site, kept in @best {
    (old @best).get(site) == kept or (dug == site and kept == saturday.stars())
  }

  if game.today() is not none { return }
  outing = game.outing()
  site = outing.plan.site else return
  @best[site] = max(@best.get(site) else 0, outing.stars())
}
