// Small networks, forecasts and campaigns that several modules' tests share.
import time
import ./battery { Millivolts }
import ./campaign { Campaign }
import ./forecast { Forecast, Minute, Percent, hour }
import ./network { Equipment, Network, Tower, TowerId, Village }

pub const noon = 12 * hour

// A battery rated for 48 hours, with a panel that refills a night's use by late morning.
pub const usual = Equipment { battery_wh: 2400, load_watts: 50, panel_watts: 500 }

// In watts. With the usual load, these give enough sun for a trial on some days and not on others.
pub type SmallPanel = Int where 50 <= it <= 250

// The towers are named T0, T1 and so on, and the villages V0, V1 and so on.
pub fn network_of(
  tower_count: Size,
  uplinks: [TowerId],
  links: [(TowerId, TowerId)],
  villages: [List<TowerId>],
) -> Network {
  var towers = List.filled_by(tower_count, id => Tower {
    name: "T{id}",
    equipment: usual,
    has_uplink: uplinks.has(id),
    links: [],
  })

  for (a, b) in links {
    towers[a].links.push(b)
    towers[b].links.push(a)
  }

  Network {
    towers,
    villages: List.filled_by(villages.size, at => Village { name: "V{at}", towers: villages[at] }),
  }
}

pub fn all_towers(count: Size) -> List<TowerId> { List<TowerId>.filled_by(count, id => id) }

// Gives the first towers this equipment, in place of the usual.
pub fn equipped(take network: Network, equipment: [Equipment]) -> Network {
  towers = List.filled_by(network.towers.size, id => Tower {
    ..network.towers[id],
    equipment: equipment.get(id) else usual,
  })

  Network { towers, villages: network.villages }
}

// V0 has two routes, T0-T1 and T2-T3. V1 depends on T4, which either route can feed.
pub fn two_ridges() -> Network {
  network_of(5, [0, 2], [(0, 1), (2, 3), (1, 4), (3, 4)], [[1, 3], [4]])
}

pub fn forecast_of(sun_percent: [Percent]) -> Forecast {
  Forecast { first_day: time.Date { year: 2027, month: 5, day: 10 }, sun_percent }
}

// A campaign in which every tower has answered at 01:00, as it has to before it's tested.
pub fn after_first_night(
  network: Network,
  forecast: Forecast,
  only: Set<TowerId>? = none,
) -> Campaign {
  var campaign = Campaign(network, forecast, only)
  _ = campaign.check(60, List<Millivolts?>.filled(network.towers.size, 25_540))
  campaign
}

pub fn sunny_week(network: Network, only: Set<TowerId>? = none) -> Campaign {
  after_first_night(network, forecast_of([100; 7]), only)
}

// Makes a check in which every order is acknowledged.
pub fn hear(edit campaign: Campaign, now: Minute, voltages: [Millivolts?]) {
  for message in campaign.check(now, voltages) { campaign.confirm(message) }
}
