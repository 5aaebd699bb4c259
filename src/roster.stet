// The towers that are out, which means being tested or recharged.
part proofs/starts

import ./battery { Millivolts }
import ./forecast { Forecast, Minute }
import ./network { Network, TowerId, VillageId }
import ./trial { Ending, Kind, Order, PauseOrder, Trial }

pub type Roster { pub readonly network: Network, pub readonly trials: List<Trial> = [] }
  // If all the towers that are out failed, every village would stay connected. The only exception
  // is a short trial with no other tower out.
  claim @trials.all(trial => trial.kind is :short) and @trials.size <= 1
    or @network.survives(@trials.map(trial => trial.tower))

// Why a trial can't join the ones that are under way.
pub type Conflict = cuts_off(VillageId) | not_alone

pub data Message { tower: TowerId, order: Order }

pub fn Roster.new(take network: Network) -> Roster { Roster { network } }

pub fn Roster.out(self) -> List<TowerId> { @trials.map(trial => trial.tower) }

pub fn Roster.trial_of(self, tower: TowerId) -> Trial { @trials[@position(tower)] }

// A pause order is dated now and goes to a tower that's out, whose trial remembers its expiry. By
// that tower's own reading and equipment, the order is safe for its battery.
pub spec fn Roster.covers(
  self,
  message: Message,
  now: Minute,
  voltages: [Millivolts?],
  forecast: Forecast,
) -> Bool {
  if message.order is :pause(order) {
    order.issued == now
      and order.expires <= now + 15
      and message.tower < min(voltages.size, @network.towers.size)
      and voltages[message.tower] is some(reading)
      and any trial in @trials {
        trial.tower == message.tower
          and order.expires <= trial.ordered_until
          and trial.keeps_floor(order, reading)
          and trial.keeps_running(
            order,
            reading,
            @network.towers[message.tower].equipment,
            forecast,
          )
      }
  }
}

pub spec fn Roster.began_in_sun(self, forecast: Forecast) -> Bool {
  every trial in @trials {
    trial.tower < @network.towers.size
      and trial.began_in_sun(@network.towers[trial.tower].equipment, forecast)
  }
}

// The same trials are out as in `earlier`, on the same map.
pub spec fn Roster.continues(self, earlier: Roster) -> Bool {
  @network == earlier.network
    and @trials.size == earlier.trials.size
    and every at, trial in @trials { trial.continues(earlier.trials[at]) }
}

// Starts a trial, or says why it can't start now.
pub fn Roster.admit(
  edit self,
  tower: TowerId,
  kind: Kind,
  now: Minute,
  voltage: Millivolts,
) -> Conflict? {
  require not @out().has(tower)
  proved require voltage >= battery.full
  claim (result is none) == match kind {
    :full => @network.survives((old self).out() + [tower])
    :short => (old @trials).is_empty()
  }

  claim @out() == if result is none { (old self).out() + [tower] } else { (old self).out() }

  match kind {
    :full => if @network.cut_off(@out() + [tower]).first() is some(village) {
      return :cuts_off(village)
    }
    :short => if not @trials.is_empty() { return :not_alone }
  }

  @trials.push(Trial(tower, kind, now, voltage))
  none
}

// Takes in each tower's voltage, or none if it didn't answer, and returns the orders to send.
pub fn Roster.step(
  edit self,
  now: Minute,
  voltages: [Millivolts?],
  forecast: Forecast,
) -> List<Message> {
  proved require @began_in_sun(forecast)
  claim @out() == (old self).out()
  claim @continues(old self)
  claim every message in result { @covers(message, now, voltages, forecast) }

  var messages = List<Message>()
  for edit trial in @trials {
    equipment = @network.towers[trial.tower].equipment
    if trial.step(now, voltages[trial.tower], equipment, forecast) is some(order) {
      messages.push(Message { tower: trial.tower, order })
    }
  }

  messages
}

pub fn Roster.confirm(edit self, tower: TowerId, order: PauseOrder) {
  @trials[@position(tower)].confirm(order)
}

pub fn Roster.stop(edit self, tower: TowerId, why: Ending) { @trials[@position(tower)].stop(why) }

// Removes and returns the trials whose towers have recharged.
pub fn Roster.release(edit self, now: Minute, voltages: [Millivolts?]) -> List<Trial> {
  claim every trial in old @trials {
    @trials.has(trial)
      or result.has(trial)
        and now >= trial.ordered_until
        and voltages[trial.tower] is some(voltage)
        and voltage >= battery.full
  }

  released = @trials.filter(trial => trial.is_recharged(now, voltages[trial.tower]))
  staying = @trials.filter(trial => not trial.is_recharged(now, voltages[trial.tower]))
  spec still_out = staying.map(trial => trial.tower)
  prove every village in @network.villages {
    if @network.is_connected(village, @out()) { @network.is_connected(village, still_out) }
  } by {
    network.fewer_down_keeps(@network, village, @out(), still_out)
  }

  @trials = staying
  released
}

fn Roster.position(self, tower: TowerId) -> Size {
  @trials.find_where(trial => trial.tower == tower) else panic("the tower is out")
}

// A tower whose loss alone would cut a village off only ever has a short trial, by itself.
pub proof fn sole_route_is_tested_alone(roster: Roster, trial: Trial) {
  require roster.trials.has(trial) and not roster.network.survives([trial.tower])
  claim trial.kind is :short and roster.trials.size == 1
}
