// Why the search in `Network.feeds` finds exactly the towers that have a route.
part of network

// `found` lists the towers that have a feed, and each of them is online.
spec fn Network.lists_online(self, found: [TowerId], feeds: [Feed?], down: [TowerId]) -> Bool {
  feeds.size == @towers.size
    and every tower in found { tower < @towers.size and @is_online(tower, down) }
    and every tower in 0..@towers.size { (feeds[tower] is not none) == found.has(tower) }
}

spec fn Network.has_uplinks(self, found: [TowerId], down: [TowerId]) -> Bool {
  every id, tower in @towers {
    if tower.has_uplink and not down.has(id) { found.has(id) }
  }
}

spec fn Network.has_links(self, found: [TowerId], source: TowerId, down: [TowerId]) -> Bool {
  source < @towers.size
    and every link in @towers[source].links { down.has(link) or found.has(link) }
}

proof fn link_extends_route(network: Network, source: TowerId, next: TowerId, down: [TowerId]) {
  require source < network.towers.size and network.towers[source].links.has(next)
  require network.is_online(source, down) and not down.has(next)
  claim network.is_online(next, down)

  prove every route: Route {
    if network.leads_to(route, source, down) { network.is_online(next, down) }
  } by {
    prove network.leads_to(Route { towers: route.towers + [next] }, next, down)
  }
}

proof fn search_misses_nothing(network: Network, found: [TowerId], down: [TowerId]) {
  require network.has_uplinks(found, down)
  require every tower in found { network.has_links(found, tower, down) }
  claim every tower in 0..network.towers.size {
    if network.is_online(tower, down) { found.has(tower) }
  }
}
