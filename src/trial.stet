// One tower's trial, from its first pause order until its battery is full again.
import ./battery { Discharge, Estimate, Millivolts }
import ./forecast { Forecast, Minute }
import ./network { Equipment, TowerId, VillageId }

pub table Kind | floor: Millivolts {
  full         | 24_200
  short        | 24_800
}

pub const short_trial_minutes = 60
pub const longest_order_minutes = 15

// A battery goes on sinking after a trial until the sun is up. It has to stay above this.
pub const reserve: Millivolts = 23_400

// The tower starts charging again by itself at `expires`. That's a time and not a duration, so an
// order that's delivered late or twice can't stretch the pause.
pub data PauseOrder { issued: Minute, expires: Minute }
  where issued < expires <= issued + longest_order_minutes

pub type Order = pause(PauseOrder) | resume

// Why the pause ended.
pub type Ending =
  | reached_floor
  | time_up
  | lost_contact
  | too_little_sun
  | night_ahead
  | needed_by(VillageId)
  | interrupted

pub type Trial {
  pub readonly tower: TowerId,
  pub readonly kind: Kind,
  pub readonly started: Minute,
  start_voltage: Millivolts,
  pub readonly discharge: Discharge? = none,  // up to the latest reading during the pause
  pub readonly ending: Ending? = none,

  // An order may have arrived even if its reply was lost. So the tower may be paused until the
  // first of these times, and is sure to be until the second.
  pub readonly ordered_until: Minute,
  confirmed_until: Minute,
}
  claim if @kind is :short { @ordered_until <= @started + short_trial_minutes }

// The pause begins with the first call of `step`, which has to be at the same time.
pub fn Trial.new(tower: TowerId, kind: Kind, now: Minute, voltage: Millivolts) -> Trial {
  Trial {
    tower,
    kind,
    started: now,
    start_voltage: voltage,
    ordered_until: now,
    confirmed_until: now,
  }
}

// Takes in the tower's voltage, or none if it didn't answer, and returns the order to send it.
pub fn Trial.step(
  edit self,
  now: Minute,
  voltage: Millivolts?,
  equipment: Equipment,
  forecast: Forecast,
) -> Order? {
  require now >= @started
  claim @tower == old @tower and @kind == old @kind and @started == old @started
  claim @ordered_until >= old @ordered_until
  claim if result is some(:pause(order)) {
    old @ending is none and order.issued == now and order.expires <= @ordered_until
  }

  // After the first order, no battery that fits the readings reaches the floor before the expiry.
  claim if result is some(:pause(order)) and now > @started {
    @discharge is some(seen)
      and seen.to == voltage
      and seen.minutes == now - @started
      and every truth: battery.Truth {
        if truth.explains(seen) { truth.after(order.expires - @started) >= @kind.floor * 1000 }
      }
  }

  if @ending is none {
    if voltage is some(reading) and now <= @confirmed_until {
      if now > @started {
        @discharge = Discharge { minutes: now - @started, from: @start_voltage, to: reading }
      }

      expires = @next_expiry(now)
      @ending = if expires <= now { :time_up } else { @danger(expires, equipment, forecast) }
      if @ending is none {
        @ordered_until = max(@ordered_until, expires)
        return :pause(PauseOrder { issued: now, expires })
      }
    } else if now >= @confirmed_until {
      // Charging may have restarted, so later readings would make the battery look too good.
      @ending = :lost_contact
    }
  }

  if @ending is not none and now < @ordered_until { :resume } else { none }
}

fn Trial.next_expiry(self, now: Minute) -> Minute {
  match @kind {
    :full => now + longest_order_minutes
    :short => min(now + longest_order_minutes, @started + short_trial_minutes)
  }
}

// Says why it wouldn't be safe to stay paused until `expires`. Contact may be lost at any moment,
// so each order has to be safe all the way to its expiry.
fn Trial.danger(self, expires: Minute, equipment: Equipment, forecast: Forecast) -> Ending? {
  seen = try @discharge
  if seen.lowest_after(expires - @started) < @kind.floor { return :reached_floor }
  drain = forecast.deepest_drain(equipment, @started, expires) else return :too_little_sun
  if seen.lowest_after(drain) < reserve { :night_ahead } else { none }
}

// Records that the tower acknowledged this order.
pub fn Trial.confirm(edit self, order: PauseOrder) { @confirmed_until = order.expires }

// Ends the pause from outside, unless it has ended already. The next `step` tells the tower.
pub fn Trial.stop(edit self, why: Ending) {
  if @ending is none { @ending = why }
}

pub fn Trial.is_recharged(self, now: Minute, voltage: Millivolts?) -> Bool {
  @ending is not none
    and now >= @ordered_until
    and voltage is some(reading)
    and reading >= battery.full
}

pub fn Trial.estimate(self) -> Estimate? { (try @discharge).estimate() }
