// The best find from each site, which is kept from one week to the next.
import json { Json }
import ./outing { Outing, Stars }
import ./valley { Site }

pub type Cabinet { pub readonly best: Map<Site, Stars> = Map() }

pub Cabinet is Json

pub fn Cabinet.new() -> Cabinet { Cabinet {} }

pub fn Cabinet.keep(edit self, outing: Outing) {
  claim if outing.plan.site is some(site) {
    @best.get(site) is some(kept) and kept >= outing.stars()
  }

  // A worse week never costs a collector a specimen.
  claim every site, before in old @best { @best.get(site) is some(kept) and kept >= before }

  site = outing.plan.site else return
  @best[site] = max(@best.get(site) else 0, outing.stars())
}
