// One tower's trial, from its first pause order until its battery is full again.
import ./battery { Discharge, Estimate, Millivolts, Truth }
import ./forecast { Forecast, Minute }
import ./network { Equipment, TowerId, VillageId }

pub table Kind | floor: Millivolts {
  full         | 24_200
  short        | 24_800
}

pub const short_trial_minutes = 60
pub const longest_order_minutes = 15

// The tower starts charging again by itself at `expires`. That's a time and not a duration, so an
// order that's delivered late or twice can't stretch the pause.
pub data PauseOrder { issued: Minute, expires: Minute }
  where issued < expires <= issued + longest_order_minutes

pub type Order = pause(PauseOrder) | resume

// Why the pause ended.
pub type Ending =
  | reached_floor
  | time_up
  | lost_contact
  | too_little_sun
  | night_ahead
  | needed_by(VillageId)
  | interrupted

pub type Trial {
  pub readonly tower: TowerId,
  pub readonly kind: Kind,
  pub readonly started: Minute,
  pub readonly start_voltage: Millivolts,
  pub readonly discharge: Discharge? = none,  // up to the latest reading during the pause
  pub readonly ending: Ending? = none,

  // An order may have arrived even if its reply was lost. So the tower may be paused until the
  // first of these times, and is sure to be until the second.
  pub readonly ordered_until: Minute,
  confirmed_until: Minute,
}
  claim if @kind is :short { @ordered_until <= @started + 60 }
  claim @start_voltage >= 25_600
  claim if @discharge is some(seen) { seen.from == @start_voltage }

// The claims and spec functions here have the rules' numbers written out, so that they also judge
// the constants.

// This battery could have read `start_voltage` when the trial began, and `reading` now. The first
// order has no rate to go by, so there it's also taken to last an hour, as it was seen to at night.
pub spec fn Trial.could_have(self, truth: Truth, now: Int, reading: Int) -> Bool {
  truth.fall_per_minute >= 0
    and truth.reads(0, @start_voltage)
    and truth.reads(now - @started, reading)
    and (now > @started or truth.after(60) > 22_800_000)
}

spec fn Trial.floor_microvolts(self) -> Int {
  if @kind is :full { 24_200_000 } else { 24_800_000 }
}

// Rule 4, during the pause: even if this order runs to its expiry, the battery is still at or above
// its floor.
pub spec fn Trial.keeps_floor(self, order: PauseOrder, reading: Int) -> Bool {
  every truth: Truth {
    if @could_have(truth, order.issued, reading) {
      truth.after(order.expires - @started) >= @floor_microvolts()
    }
  }
}

// Rule 4, after the pause: even if this order runs to its expiry, the forecast refills the battery
// before the tower goes dark. After a renewal, it stays at or above its floor all that time.
pub spec fn Trial.keeps_running(
  self,
  order: PauseOrder,
  reading: Int,
  equipment: Equipment,
  forecast: Forecast,
) -> Bool {
  any drain: Int {
    forecast.refills(equipment, @started, order.expires, drain) and every truth: Truth {
      if @could_have(truth, order.issued, reading) {
        truth.after(drain) > 22_800_000
          and (order.issued == @started or truth.after(drain) >= @floor_microvolts())
      }
    }
  }
}

// The forecast would make up for the first hour's pause before the battery sank any further.
pub spec fn Trial.began_in_sun(self, equipment: Equipment, forecast: Forecast) -> Bool {
  forecast.refills(equipment, @started, @started + 60, 60)
}

// The trial begins now, from its own tower's reading.
pub spec fn Trial.starts_with(self, now: Minute, voltages: [Millivolts?]) -> Bool {
  @started == now and @tower < voltages.size and voltages[@tower] == @start_voltage
}

// This is the same trial as `earlier`, and it has forgotten none of its orders.
pub spec fn Trial.continues(self, earlier: Trial) -> Bool {
  @tower == earlier.tower
    and @kind == earlier.kind
    and @started == earlier.started
    and @start_voltage == earlier.start_voltage
    and @ordered_until >= earlier.ordered_until
}

// The battery is only known to last an hour. So the sun has to make up for the first hour before
// the battery sinks any further, and a short trial leaves it as ready for the night as it was.
pub fn has_sun_to_start(forecast: Forecast, equipment: Equipment, now: Minute) -> Bool {
  resume = now + short_trial_minutes

  // Most checks come when the panel can't even carry the load, and there's no need to look further.
  resume < forecast.end()
    and forecast.planned_supply(equipment, resume) >= equipment.load_watts * 1000
    and forecast.deepest_drain(equipment, now, resume) == short_trial_minutes
}

// The pause begins with the first call of `step`, which has to be at the same time.
pub fn Trial.new(tower: TowerId, kind: Kind, now: Minute, voltage: Millivolts) -> Trial {
  proved require voltage >= battery.full

  Trial {
    tower,
    kind,
    started: now,
    start_voltage: voltage,
    ordered_until: now,
    confirmed_until: now,
  }
}

// Takes in the tower's voltage, or none if it didn't answer, and returns the order to send it.
pub fn Trial.step(
  edit self,
  now: Minute,
  voltage: Millivolts?,
  equipment: Equipment,
  forecast: Forecast,
) -> Order? {
  require now >= @started
  proved require @began_in_sun(equipment, forecast)
  claim @continues(old self)
  claim if result is some(:pause(order)) {
    old @ending is none and order.issued == now and order.expires <= @ordered_until
  }

  claim if result is some(:pause(order)) {
    voltage is some(reading)
      and @keeps_floor(order, reading)
      and @keeps_running(order, reading, equipment, forecast)
  }

  // A renewal records the reading that it rests on.
  claim if result is some(:pause(_)) and now > @started {
    @discharge is some(seen) and seen.to == voltage and seen.minutes == now - @started
  }

  // No reading counts unless the tower had acknowledged a pause that lasted until then.
  claim @discharge == old @discharge
    or now <= old @confirmed_until
      and old @ending is none
      and @discharge is some(seen)
      and seen.to == voltage
      and seen.minutes == now - @started

  if @ending is none {
    if voltage is some(reading) and now <= @confirmed_until {
      if now > @started {
        @discharge = Discharge { minutes: now - @started, from: @start_voltage, to: reading }
      }

      expires = @next_expiry(now)
      @ending = if expires <= now { :time_up } else { @danger(expires, equipment, forecast) }
      if @ending is none {
        @ordered_until = max(@ordered_until, expires)
        return :pause(PauseOrder { issued: now, expires })
      }
    } else if now >= @confirmed_until {
      // Charging may have restarted, so later readings would make the battery look too good.
      @ending = :lost_contact
    }
  }

  if @ending is not none and now < @ordered_until { :resume } else { none }
}

fn Trial.next_expiry(self, now: Minute) -> Minute {
  match @kind {
    :full => now + longest_order_minutes
    :short => min(now + longest_order_minutes, @started + short_trial_minutes)
  }
}

// Says why it wouldn't be safe to stay paused until `expires`. Contact may be lost at any moment,
// so each order has to be safe all the way to its expiry, and from then until the battery is full.
fn Trial.danger(self, expires: Minute, equipment: Equipment, forecast: Forecast) -> Ending? {
  seen = try @discharge
  if seen.lowest_after(expires - @started) < @kind.floor { return :reached_floor }
  drain = forecast.deepest_drain(equipment, @started, expires) else return :too_little_sun
  if seen.lowest_after(drain) < @kind.floor { :night_ahead } else { none }
}

// Records that the tower acknowledged this order.
pub fn Trial.confirm(edit self, order: PauseOrder) { @confirmed_until = order.expires }

// Ends the pause from outside, unless it has ended already. The next `step` tells the tower.
pub fn Trial.stop(edit self, why: Ending) {
  if @ending is none { @ending = why }
}

pub fn Trial.is_recharged(self, now: Minute, voltage: Millivolts?) -> Bool {
  @ending is not none
    and now >= @ordered_until
    and voltage is some(reading)
    and reading >= battery.full
}

pub fn Trial.estimate(self) -> Estimate? { (try @discharge).estimate() }
