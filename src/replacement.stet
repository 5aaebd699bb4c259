// Chooses the batteries to replace, from the hours in which each tower would be dark.
part proofs/striking

import bitset { BitSet }
import ./network { Network, TowerId, VillageId, fewer_down_keeps, towers_with }

// Each tower's dark hours if it's left as it is, and if it's replaced.
pub data Prospects { network: Network, hours: Size, as_is: List<BitSet>, replaced: List<BitSet> }
  where as_is.size == network.towers.size and replaced.size == network.towers.size,
    // A new battery is never worse than the one that it replaces.
    every tower in 0..as_is.size { as_is[tower].has_all(replaced[tower]) }

pub data Replacement { tower: TowerId, needed_by: List<VillageId> }

pub data Plan {
  replacements: List<Replacement>,
  cut_off: List<BitSet>,  // each village's hours, once they're made
}

// The towers that are dark in this hour, if the chosen ones are replaced.
spec fn Prospects.dark_in(self, hour: Int, chosen: [TowerId]) -> [TowerId] {
  towers_with(@as_is, hour).filter(tower => not chosen.has(tower))
    + towers_with(@replaced, hour).filter(tower => chosen.has(tower))
}

spec fn Prospects.is_cut_off(self, village: Int, hour: Int, chosen: [TowerId]) -> Bool {
  0 <= village < @network.villages.size
    and 0 <= hour < @hours
    and not @network.is_connected(@network.villages[village], @dark_in(hour, chosen))
}

// These are each village's cut-off hours, if the chosen towers are replaced.
spec fn Prospects.gives(self, chosen: [TowerId], cut_off: [BitSet]) -> Bool {
  cut_off.size == @network.villages.size and every village, hours in cut_off {
    every hour: Int { hours.has(hour) == @is_cut_off(village, hour, chosen) }
  }
}

// The village would lose an hour that's not in `cut_off`, if this tower alone weren't replaced.
spec fn Prospects.needs(
  self,
  village: Int,
  tower: TowerId,
  chosen: [TowerId],
  cut_off: [BitSet],
) -> Bool {
  0 <= village < cut_off.size and any hour: Int {
    @is_cut_off(village, hour, chosen.filter(other => other != tower))
      and not cut_off[village].has(hour)
  }
}

// Starts with all the candidates replaced, and from the last to the first, strikes off each one
// that no village needs.
pub fn Prospects.plan(self, candidates: [TowerId]) -> Plan {
  spec chosen_towers = result.replacements.map(replacement => replacement.tower)
  claim every tower in chosen_towers { candidates.has(tower) }

  // Rule 9: every village is served as well as if all were replaced, and no battery is needless.
  claim @gives(chosen_towers, result.cut_off) and @gives(candidates, result.cut_off)
  claim every replacement in result.replacements {
    not replacement.needed_by.is_empty() and every village: VillageId {
      replacement.needed_by.has(village)
        == @needs(village, replacement.tower, chosen_towers, result.cut_off)
    }
  }

  cut_off = @cut_off_with(candidates)
  var chosen = copy candidates
  for at, tower in reverse candidates {
    // No village loses an hour, and a tower that was kept at its turn is still needed.
    invariant @gives(chosen, cut_off) and every kept in chosen { candidates.has(kept) }
    invariant every kept in chosen {
      candidates[..at].has(kept)
        or any village: VillageId { @needs(village, kept, chosen, cut_off) }
    }

    if @needing(tower, chosen, cut_off).is_empty() {
      proof striking_keeps(self, tower, chosen, cut_off)
      chosen = chosen.filter(other => other != tower)
    }
  }

  // More villages may have come to need a tower since its turn, as others were struck off.
  replacements =
    chosen.map(tower => Replacement { tower, needed_by: @needing(tower, chosen, cut_off) })
  prove replacements.map(replacement => replacement.tower) == chosen
  Plan { replacements, cut_off }
}

// Returns the villages that would lose more than their `cut_off` hours, if all the chosen towers
// but this one were replaced.
fn Prospects.needing(
  self,
  tower: TowerId,
  chosen: [TowerId],
  cut_off: [BitSet],
) -> List<VillageId> {
  require cut_off.size == @network.villages.size
  claim every village: VillageId {
    result.has(village) == @needs(village, tower, chosen, cut_off)
  }

  var villages = List<VillageId>()
  for village, hours in @cut_off_with(chosen.filter(other => other != tower)) {
    invariant every other: VillageId {
      villages.has(other) == (other < village and @needs(other, tower, chosen, cut_off))
    }

    if not cut_off[village].has_all(hours) { villages.push(village) }
  }

  villages
}

fn Prospects.cut_off_with(self, chosen: [TowerId]) -> List<BitSet> {
  claim @gives(chosen, result)

  var dark = copy @as_is
  for at, tower in chosen {
    invariant every id in 0..@as_is.size {
      identical(dark[id], if chosen[..at].has(id) { @replaced[id] } else { @as_is[id] })
    }

    dark[tower] = @replaced[tower]
  }

  prove every village in @network.villages {
    every hour in 0..@hours {
      @network.is_connected(village, towers_with(dark, hour))
        == @network.is_connected(village, @dark_in(hour, chosen))
    }
  } by {
    fewer_down_keeps(@network, village, towers_with(dark, hour), @dark_in(hour, chosen))
    fewer_down_keeps(@network, village, @dark_in(hour, chosen), towers_with(dark, hour))
  }

  @network.cut_off_hours(dark, @hours)
}
