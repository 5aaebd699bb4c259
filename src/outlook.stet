// What the monsoon would do to the network, going by the batteries that were measured.
import bitset { BitSet }
import ./figures { Figures }
import ./forecast { Forecast, trusted_percent }
import ./monsoon { dark_hours, hours_in }
import ./network { Equipment, Network }

// The hours in which a tower would be dark, or a village cut off.
pub data Outage { at_best: BitSet, at_worst: BitSet }

pub data Outlook {
  measured: List<Figures?>,  // for each tower
  towers: List<Outage>,
  villages: List<Outage>,
}

// `ranked` is in the ranking's order.
pub fn Outlook.new(network: Network, monsoon: Forecast, ranked: [Figures]) -> Outlook {
  measured = List.filled_by(network.towers.size, id => ranked.first_where(row => row.tower == id))
  towers = List.filled_by(
    network.towers.size,
    id => tower_outage(monsoon, network.towers[id].equipment, measured[id]),
  )

  hours = hours_in(monsoon)
  at_best = network.cut_off_hours(towers.map(outage => outage.at_best), hours)
  at_worst = network.cut_off_hours(towers.map(outage => outage.at_worst), hours)
  villages = List.filled_by(network.villages.size, id => Outage {
    at_best: at_best[id],
    at_worst: at_worst[id],
  })

  Outlook { measured, towers, villages }
}

fn tower_outage(monsoon: Forecast, equipment: Equipment, measured: Figures?) -> Outage {
  figures = measured else return Outage {
    at_best: BitSet.new(),
    at_worst: BitSet.new().complement(hours_in(monsoon)),
  }

  tenth = equipment.load_watts * 100  // of an hour's load, in milliwatt-hours
  Outage {
    at_best: dark_hours(monsoon, equipment, figures.high * tenth, 100),
    at_worst: dark_hours(monsoon, equipment, figures.low * tenth, trusted_percent),
  }
}
