// The expected sunshine, and how it would recharge a battery after a pause.
part proofs/recharge

import json { Json }
import time
import ./network { Equipment }

// Minutes since the midnight, in local time, that begins the forecast's first day.
pub type Minute = Size

pub const hour = 60
pub const day = 24 * hour

// A battery is harmed by staying part charged, and its tower holds up other trials meanwhile.
pub const longest_recharge = 3 * day

// Plans count on only this much of the forecast, to allow for charging losses and stray clouds.
pub const trusted_percent = 80

// A panel's output in each hour of a clear day, as a percentage of its output at noon.
const clear_day: [Int; 24] = [
  0, 0, 0, 0, 0, 0, 10, 35, 60, 80, 95, 100, 100, 95, 80, 60, 35, 10, 0, 0, 0, 0, 0, 0,
]

pub type Percent = Int where 0 <= it <= 100

// `sun_percent` has each day's sunshine, as a percentage of a clear day's.
pub data Forecast { first_day: time.Date, sun_percent: List<Percent> }
  where sun_percent.size > 0, "has to cover at least one day",
    first_day.plus_days(sun_percent.size) is not none, "has to end before the year 10000"

pub Forecast is Json

pub fn Forecast.end(self) -> Minute { @sun_percent.size * day }

pub fn Forecast.date(self, at: Minute) -> time.Date {
  @first_day.plus_days(at / day) else panic("the time is within the forecast")
}

// Formats a time as in "2027-05-10 13:05".
pub fn Forecast.label(self, at: Minute) -> Text {
  "{@date(at)} {(at % day / hour).zero_pad(2)}:{(at % hour).zero_pad(2)}"
}

pub fn Forecast.panel_milliwatts(self, equipment: Equipment, at: Minute) -> Int {
  require at < @end()

  equipment.panel_watts * clear_day[at % day / hour] * @sun_percent[at / day] / 10
}

// The part of a panel's output that plans count on.
pub fn Forecast.planned_supply(self, equipment: Equipment, at: Minute) -> Int {
  require at < @end()

  @panel_milliwatts(equipment, at) * trusted_percent / 100
}

// A panel's output in milliwatts, this many hours after the first midnight.
pub spec fn Forecast.output_in(self, equipment: Equipment, hours: Int) -> Int {
  if hours < 0 { return 0 }
  equipment.panel_watts * clear_day[hours % 24] * (@sun_percent.get(hours / 24) else 0) / 10
}

// Whatever the weather, every tower has been running on its battery for the hour before `at`.
pub fn ends_night_hour(at: Minute) -> Bool {
  at >= hour and clear_day[(at - hour) % day / hour] == 0 and clear_day[(at - 1) % day / hour] == 0
}

// What a panel really gives its battery, in milliwatts, in each minute of the forecast.
pub spec data Charging { milliwatts: List<Int> }

// From `resume` on, the panel gives at least 80% of what's forecast. Before that it may give
// anything or nothing, as an order may be lost or a pause called off.
pub spec fn Forecast.allows(self, charging: Charging, equipment: Equipment, resume: Int) -> Bool {
  charging.milliwatts.size == @sun_percent.size * 1440
    and every at, milliwatts in charging.milliwatts {
      milliwatts >= if at < resume { 0 } else { @planned_milliwatts(equipment, at) }
    }
}

spec fn Forecast.planned_milliwatts(self, equipment: Equipment, at: Int) -> Int {
  if at < 0 { return 0 }
  sun = @sun_percent.get(at / 1440) else return 0
  equipment.panel_watts * clear_day[at % 1440 / 60] * sun / 10 * 4 / 5
}

// How far a battery that was full at `start` has sunk by `at`, in milliwatt-minutes.
pub spec fn Charging.drained(self, load: Int, start: Int, at: Int) -> Int {
  decreases at - start

  if at <= start { return 0 }
  max(@drained(load, start, at - 1) + load - (@milliwatts.get(at - 1) else 0), 0)
}

pub spec fn Charging.stays_within(self, load: Int, start: Int, end: Int, depth: Int) -> Bool {
  every at in start..=end { @drained(load, start, at) <= depth }
}

// A battery that's paused from `start` until `resume` at the latest is full again within the
// forecast. Until then, it never sinks by more than `minutes` of its tower's load.
pub spec fn Forecast.refills(
  self,
  equipment: Equipment,
  start: Int,
  resume: Int,
  minutes: Int,
) -> Bool {
  load = equipment.load_watts * 1000
  any full_at in resume..=@sun_percent.size * 1440 {
    every charging: Charging {
      if @allows(charging, equipment, resume) {
        charging.drained(load, start, full_at) == 0
          and charging.stays_within(load, start, full_at, minutes * load)
      }
    }
  }
}

// Says how far a full battery would sink if charging were paused from `start` until `resume`, as
// minutes of the tower's load. That includes any nights before it's full again. Returns none if it
// wouldn't be full within `longest_recharge`, or before the forecast ends.
//
// This counts energy and not volts, so the answer is the same whatever the battery's health.
pub fn Forecast.deepest_drain(self, equipment: Equipment, start: Minute, resume: Minute) -> Int? {
  require start < resume
  claim if result is some(minutes) { minutes >= resume - start and resume < @end() }
  claim if result is some(minutes) { @refills(equipment, start, resume, minutes) }

  load = equipment.load_watts * 1000
  deadline = min(resume + longest_recharge, @end())
  var owed = load * (resume - start), deepest = owed, at = resume
  proof pause_drains(self, equipment, start, resume)
  while at < deadline {
    // No real battery is more than `owed` short now, or has been more than `deepest` short.
    invariant @is_followed(equipment, start, resume, at, owed, deepest)

    next = min((at / hour + 1) * hour, deadline)
    supply = @planned_supply(equipment, at)
    proof hour_drains(self, equipment, start, resume, at, next, supply, owed, deepest)
    owed += (load - supply) * (next - at)
    if owed <= 0 {
      proof refilled(self, equipment, start, resume, next, deepest, deepest.ceil_div(load))
      return deepest.ceil_div(load)
    }

    deepest = max(deepest, owed)
    at = next
  }

  none
}
