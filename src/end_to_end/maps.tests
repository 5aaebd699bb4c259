// Maps for the tests in this folder. A tower has 2400 Wh, a 50 W load and a 500 W panel unless it
// says otherwise, so any number that a test gives is one that matters.
import json { Json }

// These are declared apart from the program's own types, so that a change to the file's form fails
// here.
pub data MapFile { towers: List<Tower>, links: List<(Text, Text)> = [], villages: List<Village> }
pub data Tower { name: Text, uplink: Bool?, battery_wh: Int, load_watts: Int, panel_watts: Int }
pub data Village { name: Text, towers: List<Text> }

pub MapFile is Json

pub fn relay(
  name: Str,
  battery_wh: Int = 2400,
  load_watts: Int = 50,
  panel_watts: Int = 500,
) -> Tower {
  Tower { name, uplink: none, battery_wh, load_watts, panel_watts }
}

pub fn uplink(
  name: Str,
  battery_wh: Int = 2400,
  load_watts: Int = 50,
  panel_watts: Int = 500,
) -> Tower {
  Tower { ..relay(name, battery_wh, load_watts, panel_watts), uplink: true }
}

pub fn village(name: Str, take towers: List<Text>) -> Village { Village { name, towers } }

// The towers all serve one village, and have no links.
pub fn serving(name: Str, take towers: List<Tower>) -> MapFile {
  villages: List<Village> = [village(name, towers.map(tower => tower.name))]
  MapFile { towers, villages }
}

// Mohare has no alternative, so it gets the short trial.
pub fn one_tower() -> MapFile { serving("Nangi", [uplink("Mohare")]) }

// Each is the other's alternative, so they get full trials, one at a time.
pub fn two_towers() -> MapFile { serving("Nangi", [uplink("Mohare"), uplink("Ramche")]) }
