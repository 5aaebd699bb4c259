// Reads the network map from JSON.
import json { Json }
import unicode
import ./network { Equipment, Network, Tower, TowerId, Village, WattHours, Watts }

// Names end up on a terminal, in the log and the report.
type Name = Text
  where not it.is_blank(), "can't be blank",
    not it.chars.any(c => c.is_unsafe_to_print()), "can't have control characters"

data TowerEntry {
  name: Name,
  uplink: Bool = false,
  battery_wh: WattHours,
  load_watts: Watts,
  panel_watts: Watts,
}

data VillageEntry { name: Name, towers: List<Text> }
data MapFile { towers: List<TowerEntry>, links: List<(Text, Text)>, villages: List<VillageEntry> }

MapFile is Json

pub type Problem =
  | repeated_tower(Text)
  | repeated_village(Text)
  | unknown_tower(Text)
  | linked_to_itself(Text)
  | no_villages
  | never_connected(Text)

pub Problem is Shown {
  fn text(self) -> LogLine {
    match self {
      :repeated_tower(name) => "two towers are named {name}"
      :repeated_village(name) => "two villages are named {name}"
      :unknown_tower(name) => "the map has no tower named {name}"
      :linked_to_itself(name) => "the tower {name} is linked to itself"
      :no_villages => "the map has no villages, so it can't show which towers are needed"
      :never_connected(name) => "the village {name} has no route to an uplink"
    }
  }
}

pub fn parse(source: [u8]) -> Network {
  claim if succeeds { result.survives([]) }

  file = json.decode_strict<MapFile>(source)
  if first_repeat(file.towers.map(tower => tower.name)) is some(name) {
    fail Problem.repeated_tower(name)
  }

  if first_repeat(file.villages.map(village => village.name)) is some(name) {
    fail Problem.repeated_village(name)
  }

  if file.villages.is_empty() { fail Problem.no_villages }

  var towers = file.towers.map(entry => entry.unlinked())
  for (one, other) in file.links {
    if one == other { fail Problem.linked_to_itself(one) }
    (a, b) = (find_tower(towers, one), find_tower(towers, other))
    towers[a].links.push_unique(b)
    towers[b].links.push_unique(a)
  }

  villages = file.villages.map(entry => Village {
    name: entry.name,
    towers: entry.towers.map(name => find_tower(towers, name)),
  })

  network = Network { towers, villages }
  if network.cut_off([]).first() is some(village) {
    fail Problem.never_connected(network.villages[village].name)
  }

  network
}

pub fn find_tower(towers: [Tower], name: Str) -> TowerId {
  towers.find_where(tower => tower.name == name) else fail Problem.unknown_tower(name)
}

// Two names that differ only in case are almost surely one place, entered twice.
fn first_repeat(names: [Text]) -> Text? {
  var seen = Set<Text>()
  for name in names {
    if not seen.add(unicode.name_key(name)) { return name }
  }

  none
}

fn TowerEntry.unlinked(self) -> Tower {
  equipment = Equipment {
    battery_wh: @battery_wh,
    load_watts: @load_watts,
    panel_watts: @panel_watts,
  }

  Tower { name: @name, equipment, has_uplink: @uplink, links: [] }
}
