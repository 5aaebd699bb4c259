// The expected sunshine, and how it would recharge a battery after a pause.
import json { Json }
import time
import ./network { Equipment }

// Minutes since the midnight, in local time, that begins the forecast's first day.
pub type Minute = Size

pub const hour = 60
pub const day = 24 * hour

// A battery is harmed by staying part charged, and its tower holds up other trials meanwhile.
pub const longest_recharge = 3 * day

// Plans count on only this much of the forecast, to allow for charging losses and stray clouds.
const trusted_percent = 80

// A panel's output in each hour of a clear day, as a percentage of its output at noon.
const clear_day: [Int; 24] = [
  0, 0, 0, 0, 0, 0, 10, 35, 60, 80, 95, 100, 100, 95, 80, 60, 35, 10, 0, 0, 0, 0, 0, 0,
]

pub type Percent = Int where 0 <= it <= 100

// `sun_percent` has each day's sunshine, as a percentage of a clear day's.
pub data Forecast { first_day: time.Date, sun_percent: List<Percent> }
  where sun_percent.size > 0, "has to cover at least one day",
    first_day.plus_days(sun_percent.size) is not none, "has to end before the year 10000"

pub Forecast is Json

pub fn Forecast.end(self) -> Minute { @sun_percent.size * day }

// Formats a time as in "2027-05-10 13:05".
pub fn Forecast.label(self, at: Minute) -> Text {
  date = @first_day.plus_days(at / day) else panic("the time is within the forecast")
  "{date} {(at % day / hour).zero_pad(2)}:{(at % hour).zero_pad(2)}"
}

pub fn Forecast.panel_milliwatts(self, equipment: Equipment, at: Minute) -> Int {
  require at < @end()

  equipment.panel_watts * clear_day[at % day / hour] * @sun_percent[at / day] / 10
}

// Says how far a full battery would sink if charging were paused from `start` until `resume`, as
// minutes of the tower's load. That includes any nights before it's full again. Returns none if it
// wouldn't be full within `longest_recharge`, or before the forecast ends.
//
// This counts energy and not volts, so the answer is the same whatever the battery's health.
pub fn Forecast.deepest_drain(self, equipment: Equipment, start: Minute, resume: Minute) -> Int? {
  require start < resume
  claim if result is some(minutes) { minutes >= resume - start and resume < @end() }

  load = equipment.load_watts * 1000
  deadline = min(resume + longest_recharge, @end())
  var owed = load * (resume - start), deepest = owed, at = resume
  while at < deadline {
    next = min((at / hour + 1) * hour, deadline)
    supply = @panel_milliwatts(equipment, at) * trusted_percent / 100
    owed += (load - supply) * (next - at)
    if owed <= 0 { return deepest.ceil_div(load) }
    deepest = max(deepest, owed)
    at = next
  }

  none
}
