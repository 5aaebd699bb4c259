// The simulated towers. The planner can't see any of this, and learns of it only by radio.
import json { Json }
import time
import ./battery { Millivolts }
import ./forecast { Forecast, Minute, Percent }
import ./map_file
import ./network { Equipment, Network, TowerId }
import ./trial { Order }

// How the real mountain differs from the map and the forecast.
pub data Conditions {
  health_percent: Map<Text, Health> = Map(),  // a battery's capacity, against its rating
  silences: List<Silence> = [],
  sun_percent: List<Percent> = [],  // Any days after these are as forecast.
}

pub type Health = Int where 1 <= it <= 200

// A spell in which a tower works, but can't be reached.
pub data Silence { tower: Text, date: time.Date, time: time.TimeOfDay, minutes: Size }

pub Conditions is Json

// Energy is in milliwatt-minutes.
type SimulatedTower {
  equipment: Equipment,
  capacity: Int,
  charge: Int,
  paused_until: Minute = 0,
  silences: List<(Int, Int)> = [],
}

pub type Mountain { towers: List<SimulatedTower>, sunshine: Forecast, pub readonly now: Minute = 0 }

// Every battery starts full. Fails if the conditions name a tower that isn't on the map.
pub fn Mountain.new(network: Network, forecast: Forecast, conditions: Conditions) -> Mountain {
  for name, _ in conditions.health_percent { _ = map_file.find_tower(network.towers, name) }
  var towers = network.towers.map(tower => {
    health = conditions.health_percent.get(tower.name) else 100
    capacity = tower.equipment.battery_wh * 60_000 * health / 100
    SimulatedTower { equipment: tower.equipment, capacity, charge: capacity }
  })

  for silence in conditions.silences {
    start = time.days_between(forecast.first_day, silence.date) * (24 * 60)
      + silence.time.ms_since_midnight() / 60_000
    towers[map_file.find_tower(network.towers, silence.tower)].silences.push(
      (start, start + silence.minutes)
    )
  }

  sun_percent = List.filled_by(
    forecast.sun_percent.size,
    day => conditions.sun_percent.get(day) else forecast.sun_percent[day],
  )
  Mountain { towers, sunshine: Forecast { ..forecast, sun_percent } }
}

pub fn Mountain.advance_to(edit self, until: Minute) {
  while @now < until {
    for edit tower in @towers {
      supply = if @now < tower.paused_until {
        0
      } else {
        @sunshine.panel_milliwatts(tower.equipment, @now)
      }

      load = tower.equipment.load_watts * 1000
      tower.charge = (tower.charge + supply - load).clamp(0, tower.capacity)
    }

    @now += 1
  }
}

// Returns none if the tower can't be reached.
pub fn Mountain.read_meter(self, tower: TowerId) -> Millivolts? {
  if not @is_reachable(tower) { return none }
  step = battery.meter_step * 1000
  (@microvolts(tower) + step / 2) / step * battery.meter_step
}

// Returns false if the tower can't be reached.
pub fn Mountain.obey(edit self, tower: TowerId, order: Order) -> Bool {
  if not @is_reachable(tower) { return false }
  edit paused_until = @towers[tower].paused_until
  paused_until = match order {
    :pause(pause) => max(paused_until, pause.expires)  // An older order may arrive after a newer.
    :resume => 0
  }

  true
}

pub fn Mountain.microvolts(self, id: TowerId) -> Int {
  tower = @towers[id]
  battery.empty * 1000 + (battery.full - battery.empty) * 1000 * tower.charge / tower.capacity
}

pub fn Mountain.is_paused(self, tower: TowerId) -> Bool { @now < @towers[tower].paused_until }

fn Mountain.is_reachable(self, id: TowerId) -> Bool {
  tower = @towers[id]
  tower.charge > 0 and not tower.silences.any(((start, end)) => start <= @now < end)
}
