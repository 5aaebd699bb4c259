// Why the search in `Network.online_hours` finds exactly the hours in which a tower has a route.
part of network

// Every hour that's counted as online has a route, and a tower's other running hours are stranded.
spec fn Network.sorts_hours(
  self,
  online: [BitSet],
  stranded: [BitSet],
  dark: [BitSet],
  hours: Int,
) -> Bool {
  online.size == @towers.size
    and stranded.size == @towers.size
    and dark.size == @towers.size
    and every tower in 0..@towers.size {
      every hour in 0..hours {
        (if online[tower].has(hour) { @is_online(tower, towers_with(dark, hour)) })
          and stranded[tower].has(hour) == not (online[tower].has(hour) or dark[tower].has(hour))
      }
    }
}

// No hour of the source's is still stranded at any of these towers.
spec fn has_passed_on(source: BitSet, links: [TowerId], stranded: [BitSet], hours: Int) -> Bool {
  every link in links {
    link < stranded.size
      and every hour in 0..hours { not (source.has(hour) and stranded[link].has(hour)) }
  }
}

spec fn Network.has_started(self, count: Int, stranded: [BitSet], hours: Int) -> Bool {
  count <= min(@towers.size, stranded.size) and every tower in 0..count {
    if @towers[tower].has_uplink {
      every hour in 0..hours { not stranded[tower].has(hour) }
    }
  }
}

proof fn uplink_is_online(network: Network, tower: TowerId, dark: [BitSet], hours: Int) {
  require tower < network.towers.size and dark.size == network.towers.size
  require network.towers[tower].has_uplink
  claim every hour in 0..hours {
    if not dark[tower].has(hour) { network.is_online(tower, towers_with(dark, hour)) }
  } by {
    prove if not dark[tower].has(hour) {
      network.leads_to(Route { towers: [tower] }, tower, towers_with(dark, hour))
    }
  }
}

proof fn link_extends_hours(
  network: Network,
  source: TowerId,
  next: TowerId,
  dark: [BitSet],
  hours: Int,
) {
  require source < network.towers.size and network.towers[source].links.has(next)
  require next < dark.size
  claim every hour in 0..hours {
    if network.is_online(source, towers_with(dark, hour)) and not dark[next].has(hour) {
      network.is_online(next, towers_with(dark, hour))
    }
  } by {
    if network.is_online(source, towers_with(dark, hour)) and not dark[next].has(hour) {
      link_extends_route(network, source, next, towers_with(dark, hour))
    }
  }
}

proof fn spread_misses_nothing(
  network: Network,
  online: [BitSet],
  stranded: [BitSet],
  dark: [BitSet],
  hours: Int,
  hour: Int,
) {
  require 0 <= hour < hours and network.sorts_hours(online, stranded, dark, hours)
  require network.has_started(network.towers.size, stranded, hours)
  require every id, tower in network.towers {
    has_passed_on(online[id], tower.links, stranded, hours)
  }

  claim every tower in 0..network.towers.size {
    online[tower].has(hour) == network.is_online(tower, towers_with(dark, hour))
  }

  search_misses_nothing(network, towers_with(online, hour), towers_with(dark, hour))
}
