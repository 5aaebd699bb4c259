// Watches the simulated towers minute by minute, and fails the test if a rule in NOTES.md is
// broken. It's written from those rules, and uses none of the planner's code or constants.
import ./forecast { Minute }
import ./network { Network, TowerId }
import ./simulator { World }

pub type Watchdog {
  network: Network,
  only: Set<TowerId>?,
  is_sun_as_planned: Bool,
  is_out: List<Bool>,
  minutes_paused: List<Int>,
  last_reachable: List<Int>,
  now: Minute = 0,
  pub readonly most_out: Int = 0,
  pub readonly unreachable: List<List<Minute>>,  // for each tower, the checks that it had to miss
  pub readonly last_check: Minute = 0,
}

pub fn Watchdog.new(network: Network, only: Set<TowerId>?, is_sun_as_planned: Bool) -> Watchdog {
  Watchdog {
    network,
    only,
    is_sun_as_planned,
    is_out: List.filled(network.towers.size, false),
    minutes_paused: List.filled(network.towers.size, 0),
    last_reachable: List.filled(network.towers.size, 0),
    unreachable: List.filled(network.towers.size, List<Minute>()),
  }
}

// Lets the time pass until the next check.
pub fn Watchdog.advance_to(edit self, until: Minute) {
  while @now < until {
    was_paused = List.filled_by(@is_out.size, tower => World.is_paused(tower))
    @check_roster(was_paused)
    @check_expiries(was_paused)

    @now += 1
    World.advance_to(@now)
    for tower, is_paused in was_paused { @check_battery(tower, is_paused) }
  }

  @last_check = until
  for tower in 0..@unreachable.size {
    if World.read_meter(tower) is none { @unreachable[tower].push(until) }
  }
}

// No trial leaves a battery part charged when the forecast ends.
pub fn Watchdog.check_end(self) {
  if @is_sun_as_planned { expect not @is_out.has(true) }
}

fn Watchdog.check_expiries(edit self, is_paused: [Bool]) {
  for tower in 0..is_paused.size {
    if not is_paused[tower] { continue }
    if World.read_meter(tower) is not none { @last_reachable[tower] = @now }
    expect @now < @last_reachable[tower] + 15
  }
}

fn Watchdog.check_roster(edit self, is_paused: [Bool]) {
  for tower in 0..is_paused.size {
    if is_paused[tower] and not @is_out[tower] {
      if @only is some(chosen) { expect chosen.has(tower) }
      @is_out[tower] = true
      out_count = @is_out.count(is_out => is_out)
      expect out_count == 1 or is_everyone_connected(@network, @is_out)
      @most_out = max(@most_out, out_count)
    }
  }
}

fn Watchdog.check_battery(edit self, tower: Int, was_paused: Bool) {
  microvolts = World.microvolts(tower)
  if was_paused {
    @minutes_paused[tower] += 1
    @check_floor(tower, microvolts)
    if @minutes_paused[tower] > 60 { expect @has_alternative(tower) }
  } else if microvolts >= 25_595_000 {  // The meter shows this as full.
    @is_out[tower] = false
  }

  if @is_sun_as_planned and @is_out[tower] { @check_floor(tower, microvolts) }
}

// Only a full trial may go under 24.80 V.
fn Watchdog.check_floor(self, tower: Int, microvolts: Int) {
  expect microvolts >= 24_200_000
  if microvolts < 24_800_000 { expect @has_alternative(tower) }
}

fn Watchdog.has_alternative(self, tower: Int) -> Bool {
  is_everyone_connected(@network, List.filled_by(@is_out.size, other => other == tower))
}

fn is_everyone_connected(network: Network, is_down: [Bool]) -> Bool {
  not connections(network, is_down).has(false)
}

// Says for each village whether it's connected.
pub fn connections(network: Network, is_down: [Bool]) -> List<Bool> {
  var is_online = List.filled(is_down.size, false)
  for _ in network.towers {
    for id, tower in network.towers {
      is_online[id] =
        not is_down[id] and (tower.has_uplink or tower.links.any(link => is_online[link]))
    }
  }

  network.villages.map(village => village.towers.any(tower => is_online[tower]))
}
