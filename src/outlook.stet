// What the monsoon would do to the network, going by the batteries that were measured.
import bitset { BitSet }
import ./figures { Figures }
import ./forecast { Forecast, trusted_percent }
import ./monsoon { dark_hours, hours_in }
import ./network { Equipment, Network, TowerId }
import ./replacement { Plan, Prospects }

const worn_below_percent = 80

// The hours in which a tower would be dark, or a village cut off.
pub data Outage { at_best: BitSet, at_worst: BitSet }

pub data Outlook {
  measured: List<Figures?>,  // for each tower
  towers: List<Outage>,
  villages: List<Outage>,
  plan: Plan,
}

// `ranked` is in the ranking's order.
pub fn Outlook.new(network: Network, monsoon: Forecast, ranked: [Figures]) -> Outlook {
  measured = List.filled_by(network.towers.size, id => ranked.first_where(row => row.tower == id))
  towers = List.filled_by(
    network.towers.size,
    id => tower_outage(monsoon, network.towers[id].equipment, measured[id]),
  )

  hours = hours_in(monsoon)
  at_best = network.cut_off_hours(towers.map(outage => outage.at_best), hours)
  at_worst = network.cut_off_hours(towers.map(outage => outage.at_worst), hours)
  villages = List.filled_by(network.villages.size, id => Outage {
    at_best: at_best[id],
    at_worst: at_worst[id],
  })

  candidates = worn_or_unmeasured(ranked, measured)
  as_is = towers.map(outage => outage.at_worst)
  replaced = List.filled_by(network.towers.size, id => {
    if candidates.has(id) {
      dark_when_new(monsoon, network.towers[id].equipment)
    } else {
      as_is[id]
    }
  })

  plan = Prospects { network, hours, as_is, replaced }.plan(candidates)
  Outlook { measured, towers, villages, plan }
}

fn worn_or_unmeasured(ranked: [Figures], measured: [Figures?]) -> List<TowerId> {
  var towers =
    ranked.filter(row => row.percent_of_rating < worn_below_percent).map(row => row.tower)
  for tower, figures in measured {
    if figures is none { towers.push(tower) }
  }

  towers
}

fn dark_when_new(monsoon: Forecast, equipment: Equipment) -> BitSet {
  dark_hours(monsoon, equipment, equipment.battery_wh * 1000, trusted_percent)
}

fn tower_outage(monsoon: Forecast, equipment: Equipment, measured: Figures?) -> Outage {
  figures = measured else return Outage {
    at_best: BitSet.new(),
    at_worst: BitSet.new().complement(hours_in(monsoon)),
  }

  tenth = equipment.load_watts * 100  // of an hour's load, in milliwatt-hours
  Outage {
    at_best: dark_hours(monsoon, equipment, figures.high * tenth, 100),
    at_worst: dark_hours(monsoon, equipment, figures.low * tenth, trusted_percent),
  }
}
