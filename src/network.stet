// The map of towers and villages, and which villages stay connected when some towers are down.
//
// Each search answers its own question:
// - `cut_off`: which villages have no route while these towers are down? It's proved.
// - `cut_off_hours`: the same, for every hour of a monsoon at once. It's proved too.
// - `cut_off_by`: which villages are cut off just because of the missing towers? It uses `cut_off`.
// - `first_lost_without_each`: for every tower at once, can it be spared? It's only tested.
// - `route_to` and `routes_to`: which towers does a village's shortest route pass through?
part proofs/search, proofs/hours

import bitset { BitSet }
import graph { Graph }

// Positions in `Network.towers` and `Network.villages`.
pub type TowerId = Size
pub type VillageId = Size

// The upper limits are far above any real tower's. They catch a wrong unit, and keep sums small.
pub type Watts = Int where 1 <= it <= 100_000
pub type WattHours = Int where 1 <= it <= 10_000_000

pub data Equipment {
  battery_wh: WattHours,  // as rated, when the battery was new
  load_watts: Watts,
  panel_watts: Watts,  // at noon on a clear day
}

pub data Tower {
  name: Text,
  equipment: Equipment,
  has_uplink: Bool,  // It reaches the internet by itself.
  links: List<TowerId>,
}

pub data Village { name: Text, towers: List<TowerId> }

pub data Network { towers: List<Tower>, villages: List<Village> }
  where every tower in towers {
    every link in tower.links { link < towers.size }
  },
    every village in villages {
      every tower in village.towers { tower < towers.size }
    }

pub spec data Route { towers: List<TowerId> }

// A route starts at an uplink, and follows links through towers that aren't down.
pub spec fn Network.leads_to(self, route: Route, end: TowerId, down: [TowerId]) -> Bool {
  route.towers.size > 0
    and route.towers[route.towers.size - 1] == end
    and every tower in route.towers { tower < @towers.size and not down.has(tower) }
    and @towers[route.towers[0]].has_uplink
    and every i in 1..route.towers.size { @towers[route.towers[i - 1]].links.has(route.towers[i]) }
}

pub spec fn Network.is_online(self, tower: TowerId, down: [TowerId]) -> Bool {
  any route: Route { @leads_to(route, tower, down) }
}

pub spec fn Network.is_connected(self, village: Village, down: [TowerId]) -> Bool {
  any tower in village.towers { @is_online(tower, down) }
}

// Every village stays connected while these towers are down.
pub spec fn Network.survives(self, down: [TowerId]) -> Bool {
  every village in @villages { @is_connected(village, down) }
}

// Takes some hours for each tower, such as its dark ones, and lists the towers that have this hour.
pub spec fn towers_with(hours: [BitSet], hour: Int) -> [TowerId] {
  claim every tower: TowerId {
    result.has(tower) == (tower < hours.size and hours[tower].has(hour))
  }

  if hours.size == 0 { return [] }
  earlier = towers_with(hours[..hours.size - 1], hour)
  last = TowerId.of(hours.size - 1) else return earlier
  if hours[last].has(hour) { earlier + [last] } else { earlier }
}

// Where a tower gets its connection from.
type Feed = uplink | tower(TowerId)

// Searches outward from the uplinks. A tower that's offline has no feed.
fn Network.feeds(self, down: [TowerId]) -> List<Feed?> {
  claim result.size == @towers.size
  claim every tower in 0..@towers.size { (result[tower] is not none) == @is_online(tower, down) }

  var is_down = List.filled(@towers.size, false)
  for at, tower in down {
    invariant every id in 0..@towers.size { is_down[id] == down[..at].has(id) }

    is_down[tower] = true
  }

  var feeds = List<Feed?>.filled(@towers.size, none), found = List<TowerId>()
  for id, tower in @towers {
    invariant @lists_online(found, feeds, down)

    if tower.has_uplink and not is_down[id] {
      prove @leads_to(Route { towers: [id] }, id, down)
      feeds[id] = :uplink
      found.push(id)
    }
  }

  var searched = 0
  while searched < found.size {
    // Every working neighbor of a tower that has been searched is found, so in the end no route
    // can lead out of `found`.
    invariant every i in 0..searched { @has_links(found, found[i], down) }

    source = found[searched]
    for at, next in @towers[source].links {
      invariant @lists_online(found, feeds, down) and @has_uplinks(found, down)
      invariant every link in @towers[source].links[..at] { down.has(link) or found.has(link) }

      if feeds[next] is none and not is_down[next] {
        proof link_extends_route(self, source, next, down)
        feeds[next] = :tower(source)
        found.push(next)
      }
    }

    searched += 1
  }

  proof search_misses_nothing(self, found, down)
  feeds
}

// Returns the villages that have no connection while these towers are down.
pub fn Network.cut_off(self, down: [TowerId]) -> List<VillageId> {
  claim every at, village in @villages { result.has(at) == not @is_connected(village, down) }
  claim result.is_empty() == @survives(down)

  feeds = @feeds(down)
  var cut_off = List<VillageId>()
  for at, village in @villages {
    if village.towers.all(tower => feeds[tower] is none) { cut_off.push(at) }
  }

  cut_off
}

// Towers that the villages have to do without. A village that the written-off towers would cut off
// by themselves is beyond help, so the searches that take a Loss never name it.
pub data Loss { missing: [TowerId], written_off: [TowerId] = [] }

fn Loss.down(self) -> List<TowerId> { @written_off + @missing }

// Returns the villages that are cut off, but would be connected if the missing towers were back.
pub fn Network.cut_off_by(self, loss: Loss) -> List<VillageId> {
  beyond_help = Set.of(@cut_off(loss.written_off))
  @cut_off(loss.down()).filter(village => not beyond_help.has(village))
}

// For each tower, returns the first village that would be cut off if that tower went missing too.
// That may be a village which the missing towers have cut off already.
//
// A search for each tower would make a large run crawl. But a village needs just the towers that
// all of its routes pass through, which are its dominators, and one search finds those for every
// village.
pub fn Network.first_lost_without_each(self, loss: Loss) -> List<VillageId?> {
  routes = @graph_without(loss.down())
  tree = routes.dominators(routes.node_count - 1).tree

  // allow(slow-guard): it costs less than the search that it comes with.
  first_needing = tree.first_goal(List.filled_by(@villages.size, id => @towers.size + id))

  // The tree has only the villages that still have a route. One that's already cut off stays so
  // whichever tower goes next, so it counts against them all.
  first_already_lost = @cut_off_by(loss).first()
  List<VillageId?>.filled_by(@towers.size, tower => {
    village = first_needing[tower] else return first_already_lost
    min(village, first_already_lost else village)
  })
}

// The nodes are the towers, then the villages, and last the internet. Edges lead away from that.
fn Network.graph_without(self, down: [TowerId]) -> Graph {
  internet = @towers.size + @villages.size
  is_down = BitSet.of(down)
  var edges = List<(Int, Int)>()
  for id, tower in @towers {
    if is_down.has(id) { continue }
    if tower.has_uplink { edges.push((internet, id)) }
    for link in tower.links {
      if not is_down.has(link) { edges.push((id, link)) }
    }
  }

  for id, village in @villages {
    for tower in village.towers { edges.push((tower, @towers.size + id)) }
  }

  Graph.from_edges(internet + 1, edges) else panic("every edge is between two of the nodes")
}

// Returns a shortest route to the village that avoids these towers, beginning at the village's end.
pub fn Network.route_to(self, village: VillageId, down: [TowerId]) -> List<TowerId>? {
  @routes_to([village], down)[0]
}

// Does the same for several villages, with one search.
pub fn Network.routes_to(self, villages: [VillageId], down: [TowerId]) -> List<List<TowerId>?> {
  feeds = @feeds(down)
  villages.map(village => {
    @villages[village].towers
      .filter(tower => feeds[tower] is not none)
      .map(tower => route_from(tower, feeds))
      .min_by(route => route.size)
  })
}

fn route_from(start: TowerId, feeds: [Feed?]) -> List<TowerId> {
  var route: List<TowerId> = [start], tower = start
  while feeds[tower] is some(:tower(source)) {
    route.push(source)
    tower = source
  }

  route
}

// Takes the hours in which each tower is dark, and returns those in which each village is cut off.
// It's the same as calling `cut_off` for each hour, but one search serves them all, which matters
// when it's repeated for every battery that might be replaced.
pub fn Network.cut_off_hours(self, dark: [BitSet], hours: Size) -> List<BitSet> {
  require dark.size == @towers.size
  claim result.size == @villages.size
  claim every at, village in @villages {
    every hour: Int {
      result[at].has(hour)
        == (0 <= hour < hours and not @is_connected(village, towers_with(dark, hour)))
    }
  }

  online = @online_hours(dark, hours)
  @villages.map(village => {
    var cut_off = BitSet.new().complement(hours)
    for tower in village.towers { cut_off.remove_all(online[tower]) }
    cut_off
  })
}

// Spreads the uplinks' hours along the links, until no tower gains any more.
fn Network.online_hours(self, dark: [BitSet], hours: Size) -> List<BitSet> {
  require dark.size == @towers.size
  claim result.size == @towers.size
  claim every hour in 0..hours {
    every tower in 0..@towers.size {
      result[tower].has(hour) == @is_online(tower, towers_with(dark, hour))
    }
  }

  // An hour in which a tower is running moves from `stranded` to `online` once it has a route.
  var online = List.filled(@towers.size, BitSet.new())
  var stranded = dark.map(its_hours => its_hours.complement(hours))
  var pending = BitSet.new()  // the towers that have hours to pass on
  for id, tower in @towers {
    invariant @sorts_hours(online, stranded, dark, hours) and @has_started(id, stranded, hours)
    invariant every other in 0..@towers.size {
      every hour in 0..hours {
        if online[other].has(hour) { other < id and pending.has(other) }
      }
    }

    if tower.has_uplink {
      proof uplink_is_online(self, id, dark, hours)
      online[id] = replace(edit stranded[id], BitSet.new())
      pending.add(id)
    }
  }

  // Any order gives the same answer, but sweeping round the map lets a tower gather hours from
  // several neighbors before it passes them on. Starting from the first each time would carry every
  // small gain down the whole line by itself, which is far slower if the uplinks come last.
  var sweep_at: TowerId = 0
  while (pending.first_from(sweep_at) else pending.first_from(0)) is some(source) {
    invariant @sorts_hours(online, stranded, dark, hours)
      and @has_started(@towers.size, stranded, hours)
    invariant every id, tower in @towers {
      pending.has(id) or has_passed_on(online[id], tower.links, stranded, hours)
    }

    sweep_at = source
    pending.remove(source)
    for at, next in @towers[source].links {
      invariant @sorts_hours(online, stranded, dark, hours)
        and @has_started(@towers.size, stranded, hours)
      invariant every id, tower in @towers {
        id == source or pending.has(id) or has_passed_on(online[id], tower.links, stranded, hours)
      }

      invariant has_passed_on(online[source], @towers[source].links[..at], stranded, hours)

      if stranded[next].has_any(online[source]) {
        proof link_extends_hours(self, source, next, dark, hours)
        var gained = copy stranded[next]
        gained.retain_all(online[source])
        stranded[next].remove_all(gained)
        online[next].add_all(gained)
        pending.add(next)
      }
    }
  }

  prove every hour in 0..hours {
    every tower in 0..@towers.size {
      online[tower].has(hour) == @is_online(tower, towers_with(dark, hour))
    }
  } by {
    spread_misses_nothing(self, online, stranded, dark, hours, hour)
  }

  online
}

// Bringing towers back never cuts a village off.
pub proof fn fewer_down_keeps(
  network: Network,
  village: Village,
  down: [TowerId],
  fewer: [TowerId],
) {
  claim if network.is_connected(village, down)
      and every tower in fewer { tower >= network.towers.size or down.has(tower) } {
    network.is_connected(village, fewer)
  }
}
