// What the monsoon would do to the network, going by the batteries that were measured.
import bitset { BitSet }
import ./campaign { Campaign }
import ./figures { Figures, is_really_worn }
import ./forecast { Forecast, trusted_percent }
import ./monsoon { RealBattery, dark_hours, hours_in }
import ./network { Equipment, Network, TowerId, Village, fewer_down_keeps, towers_with }
import ./ranking { rank }
import ./replacement { Plan, Prospects }

// The hours in which a tower would be dark, or a village cut off.
pub data Outage { at_best: BitSet, at_worst: BitSet }

// Why a battery is a candidate for replacement. The numbers are percentages of its rating.
pub type Concern = worn(likely: Int) | may_be_worn(low: Int, high: Int) | not_measured

pub data Outlook {
  measured: List<Figures?>,  // for each tower
  candidates: Map<TowerId, Concern>,
  towers: List<Outage>,
  villages: List<Outage>,
  plan: Plan,
}

// The hour is among those at worst if it's really lost, and isn't among those at best otherwise.
spec fn Outage.allows(self, hour: Int, is_lost: Bool) -> Bool {
  if is_lost { @at_worst.has(hour) } else { not @at_best.has(hour) }
}

// The battery gets 80% to 100% of the sunshine, and if it was measured, lies in its printed range.
spec fn could_be(
  real: RealBattery,
  monsoon: Forecast,
  equipment: Equipment,
  measured: Figures?,
) -> Bool {
  real.gets_at_least(monsoon, equipment, 80)
    and real.gets_at_most(monsoon, equipment, 100)
    and if measured is some(figures) { figures.allows(equipment, real.capacity) }
}

spec fn Outage.covers_tower(
  self,
  monsoon: Forecast,
  equipment: Equipment,
  measured: Figures?,
) -> Bool {
  every real: RealBattery {
    if could_be(real, monsoon, equipment, measured) {
      every hour in 0..monsoon.sun_percent.size * 24 {
        @allows(hour, real.is_dark(equipment, hour))
      }
    }
  }
}

// The towers that are really dark in some hour.
spec data Dark { towers: List<TowerId> }

// Whichever of the towers' outages really come, the village's outage allows for what follows.
spec fn Outage.covers_village(
  self,
  network: Network,
  village: Village,
  towers: [Outage],
  hours: Int,
) -> Bool {
  every dark: Dark {
    every hour in 0..hours {
      if every id, outage in towers { outage.allows(hour, dark.towers.has(id)) } {
        @allows(hour, not network.is_connected(village, dark.towers))
      }
    }
  }
}

// Goes by the figures that the report prints for these trials.
pub fn Outlook.after(campaign: Campaign, monsoon: Forecast) -> Outlook {
  Outlook(campaign.roster.network, monsoon, rank(campaign).map(row => row.figures))
}

// `ranked` is in the ranking's order.
pub fn Outlook.new(network: Network, monsoon: Forecast, ranked: [Figures]) -> Outlook {
  claim result.towers.size == network.towers.size and result.villages.size == network.villages.size

  claim every replacement in result.plan.replacements { result.candidates.has(replacement.tower) }

  // Rule 8.
  claim every id, tower in network.towers {
    result.towers[id].covers_tower(
      monsoon,
      tower.equipment,
      ranked.first_where(row => row.tower == id),
    )
  }

  claim every id, village in network.villages {
    result.villages[id].covers_village(
      network,
      village,
      result.towers,
      monsoon.sun_percent.size * 24,
    )
  }

  measured = List.filled_by(network.towers.size, id => ranked.first_where(row => row.tower == id))
  towers = List.filled_by(
    network.towers.size,
    id => tower_outage(monsoon, network.towers[id].equipment, measured[id]),
  )

  hours = hours_in(monsoon)
  villages = village_outages(network, towers, hours)
  candidates = candidates_in(network, ranked, measured)
  as_is = towers.map(outage => outage.at_worst)
  replaced = List.filled_by(network.towers.size, id => {
    if candidates.has(id) {
      dark_when_new(monsoon, network.towers[id].equipment)
    } else {
      as_is[id]
    }
  })

  plan = Prospects { network, hours, as_is, replaced }.plan(candidates.keys())
  Outlook { measured, candidates, towers, villages, plan }
}

// Returns the batteries that might be replaced: the worn ones, those that may be worn, and then
// those that weren't measured. The last of them is the first to be struck off.
fn candidates_in(
  network: Network,
  ranked: [Figures],
  measured: [Figures?],
) -> Map<TowerId, Concern> {
  // Rule 9: no battery that could really be worn is passed over.
  claim every row in ranked {
    equipment = network.towers[row.tower].equipment
    every capacity: Int {
      if row.allows(equipment, capacity) and is_really_worn(equipment, capacity) {
        result.has(row.tower)
      }
    }
  }

  claim every tower, figures in measured {
    if figures is none { result.has(tower) }
  }

  var candidates = Map<TowerId, Concern>(), doubtful = Map<TowerId, Concern>()
  for at, row in ranked {
    invariant every seen in ranked[..at] {
      candidates.has(seen.tower)
        or doubtful.has(seen.tower)
        or seen.wear(network.towers[seen.tower].equipment) is :sound
    }

    match row.wear(network.towers[row.tower].equipment) {
      :worn => candidates[row.tower] = :worn(row.percent_of_rating)
      :may_be_worn(low, high) => doubtful[row.tower] = :may_be_worn(low, high)
      :sound => {}
    }
  }

  for tower, concern in doubtful { candidates[tower] = concern }
  for tower, figures in measured {
    if figures is none { candidates[tower] = :not_measured }
  }

  candidates
}

fn dark_when_new(monsoon: Forecast, equipment: Equipment) -> BitSet {
  dark_hours(monsoon, equipment, equipment.battery_wh * 1000, trusted_percent)
}

fn tower_outage(monsoon: Forecast, equipment: Equipment, measured: Figures?) -> Outage {
  claim result.covers_tower(monsoon, equipment, measured)

  figures = measured else return Outage {
    at_best: BitSet.new(),
    at_worst: BitSet.new().complement(hours_in(monsoon)),
  }

  tenth = equipment.load_watts * 100  // of an hour's load, in milliwatt-hours
  Outage {
    at_best: dark_hours(monsoon, equipment, figures.high * tenth, 100),
    at_worst: dark_hours(monsoon, equipment, figures.low * tenth, trusted_percent),
  }
}

fn village_outages(network: Network, towers: [Outage], hours: Size) -> List<Outage> {
  require towers.size == network.towers.size
  claim result.size == network.villages.size
  claim every id, village in network.villages {
    result[id].covers_village(network, village, towers, hours)
  }

  fewest = towers.map(outage => outage.at_best)
  most = towers.map(outage => outage.at_worst)
  at_best = network.cut_off_hours(fewest, hours)
  at_worst = network.cut_off_hours(most, hours)
  prove every at, village in network.villages {
    every dark: Dark {
      every hour in 0..hours {
        if every id, outage in towers { outage.allows(hour, dark.towers.has(id)) } {
          if network.is_connected(village, dark.towers) {
            not at_best[at].has(hour)
          } else {
            at_worst[at].has(hour)
          }
        }
      }
    }
  } by {
    fewer_down_keeps(network, village, towers_with(most, hour), dark.towers)
    fewer_down_keeps(network, village, dark.towers, towers_with(fewest, hour))
  }

  List.filled_by(network.villages.size, id => Outage {
    at_best: at_best[id],
    at_worst: at_worst[id],
  })
}
