import ./samples

const sample = """
  \{
    "towers": [
      \{"name": "T0", "uplink": true, "battery_wh": 2400, "load_watts": 50, "panel_watts": 500},
      \{"name": "T1", "battery_wh": 2400, "load_watts": 50, "panel_watts": 500}
    ],
    "links": [["T0", "T1"]],
    "villages": [\{"name": "V0", "towers": ["T1"]}, \{"name": "V1", "towers": ["T0", "T1"]}]
  }
  """

fn parse_edited(before: Str, after: Str) -> Network { parse(sample.replace(before, after)) }

test "a map is read, and its links go both ways" {
  expect parse(sample) == samples.network_of(2, [0], [(0, 1)], [[1], [0, 1]])
  expect parse_edited(`[["T0", "T1"]]`, `[["T1", "T0"], ["T0", "T1"]]`) == parse(sample)
}

test "each tower keeps its own equipment" {
  network = parse_edited(
    `"T1", "battery_wh": 2400, "load_watts": 50, "panel_watts": 500`,
    `"T1", "battery_wh": 1000, "load_watts": 20, "panel_watts": 300`,
  )
  expect network.towers.map(tower => tower.equipment)
    == [samples.usual, Equipment { battery_wh: 1000, load_watts: 20, panel_watts: 300 }]
}

test "a map that contradicts itself is refused" {
  expect parse_edited(`"name": "T1"`, `"name": "t0"`) fails Problem.repeated_tower("t0")
  expect parse_edited("V1", "V0") fails Problem.repeated_village("V0")
  expect parse_edited(`["T1"]`, `["T9"]`) fails Problem.unknown_tower("T9")
  expect parse_edited(`[["T0", "T1"]]`, `[["T9", "T1"]]`) fails Problem.unknown_tower("T9")
  expect parse_edited(`[["T0", "T1"]]`, `[["T1", "T1"]]`) fails Problem.linked_to_itself("T1")
}

test "a map has to have villages, and to connect them all" {
  expect parse(`{"towers": [], "links": [], "villages": []}`) fails Problem.no_villages
  expect parse_edited(`[["T0", "T1"]]`, "[]") fails Problem.never_connected("V0")
  expect parse_edited(`["T1"]`, "[]") fails Problem.never_connected("V0")
  expect parse_edited("true", "false") fails Problem.never_connected("V0")
}

test "a misspelled field, an impossible number or an unprintable name is refused" {
  expect parse_edited("uplink", "uplnk") fails json.Error { .. }
  expect parse_edited(": 50,", ": 0,") fails json.Error { path: "towers[0].load_watts", .. }
  expect parse_edited("V0", " ") fails json.Error { path: "villages[0].name", .. }
  expect parse_edited("V0", `a\nb`) fails json.Error { path: "villages[0].name", .. }
}
