// Chooses the batteries to replace, from the hours in which each tower would be dark.
import bitset { BitSet }
import ./network { Network, TowerId, VillageId }

// Each tower's dark hours if it's left as it is, and if it's replaced.
pub data Prospects { network: Network, hours: Size, as_is: List<BitSet>, replaced: List<BitSet> }
  where as_is.size == network.towers.size and replaced.size == network.towers.size,
    // A new battery is never worse than the one that it replaces.
    every tower in 0..as_is.size { as_is[tower].has_all(replaced[tower]) }

pub data Replacement { tower: TowerId, needed_by: List<VillageId> }

pub data Plan {
  replacements: List<Replacement>,
  cut_off: List<BitSet>,  // each village's hours, once they're made
}

// Starts with all the candidates replaced, and from the last to the first, strikes off each one
// that no village needs.
pub fn Prospects.plan(self, candidates: [TowerId]) -> Plan {
  var chosen = BitSet.of(candidates)
  with_all = @cut_off_with(chosen)
  for tower in reverse candidates {
    if @needing(tower, chosen, with_all).is_empty() { chosen.remove(tower) }
  }

  // More villages may have come to need a tower since its turn, as others were struck off.
  cut_off = @cut_off_with(chosen)
  replacements = candidates
    .filter(tower => chosen.has(tower))
    .map(tower => Replacement { tower, needed_by: @needing(tower, chosen, cut_off) })
  Plan { replacements, cut_off }
}

// Returns the villages that would be cut off outside their `allowed` hours, if all the chosen
// towers but this one were replaced.
fn Prospects.needing(self, tower: TowerId, chosen: BitSet, allowed: [BitSet]) -> List<VillageId> {
  var others = copy chosen
  others.remove(tower)
  var villages = List<VillageId>()
  for village, hours in @cut_off_with(others) {
    if not allowed[village].has_all(hours) { villages.push(village) }
  }

  villages
}

fn Prospects.cut_off_with(self, chosen: BitSet) -> List<BitSet> {
  dark = List.filled_by(@as_is.size, tower => if chosen.has(tower) {
    @replaced[tower]
  } else {
    @as_is[tower]
  })

  @network.cut_off_hours(dark, @hours)
}
