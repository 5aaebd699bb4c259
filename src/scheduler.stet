// Decides at each check which of the waiting towers start their trials, and why the others can't.
part proofs/readiness

import ./attendance { Attendance, long_silent_towers, silent_towers }
import ./battery { Millivolts }
import ./forecast { Forecast, Minute }
import ./holding_back { HoldingBack }
import ./network { Loss, Network, TowerId, VillageId }
import ./roster { Roster }
import ./trial { Kind, has_sun_to_start }

// Why a tower's trial couldn't start.
pub type Obstacle =
  | no_sun
  | silent
  | not_full
  | not_heard_at_night
  | gave_way
  | cuts_off(village: VillageId, missing: Frozen<List<TowerId>>)  // those then out or silent
  | not_alone(out: TowerId)

pub type Decision = starts(tower: TowerId, kind: Kind) | waits(tower: TowerId, obstacle: Obstacle)

// What's known at one check. A tower's voltage is none if it didn't answer.
pub data Check {
  now: Minute,
  voltages: [Millivolts?],
  attendance: [Attendance],
  forecast: read Forecast,
}

// A tower that could start, if it were only up to its own battery and panel.
type Ready { tower: TowerId, voltage: Millivolts }
  claim @voltage >= battery.full

type Readiness = ready(Ready) | not_ready(Obstacle)

pub type Scheduler {
  // For each tower, the villages that have no route without it.
  pub readonly dependents: List<List<VillageId>>,
  holding_back: HoldingBack,
}

pub fn Scheduler.new(network: Network, forecast: Forecast, is_for_chosen: Bool) -> Scheduler {
  dependents = List.filled_by(network.towers.size, tower => network.cut_off([tower]))
  needing_short = List<TowerId>
    .filled_by(dependents.size, tower => tower)
    .filter(tower => not dependents[tower].is_empty())
  Scheduler {
    dependents,
    holding_back: HoldingBack(network, forecast, needing_short, is_for_chosen),
  }
}

pub fn Scheduler.kind_for(self, tower: TowerId) -> Kind {
  if @dependents[tower].is_empty() { :full } else { :short }
}

// Adds to the roster each trial that can start now, and returns a decision for every waiting tower.
// A tower first has to be ready. Short trials then go before full ones, each in the order given.
pub fn Scheduler.start_trials(
  edit self,
  edit roster: Roster,
  waiting: [TowerId],
  check: Check,
) -> List<Decision> {
  claim check.starts_only(waiting, old roster, roster)

  var decisions = List<Decision>(), short = List<Ready>(), full = List<Ready>()
  decisions.reserve(waiting.size)
  for tower in waiting {
    invariant check.are_ready(roster.network, short, waiting)
    invariant check.are_ready(roster.network, full, waiting)

    match check.readiness(roster.network, tower) {
      :not_ready(obstacle) => decisions.push(:waits(tower, obstacle))
      :ready(ready) => if @kind_for(tower) is :short { short.push(ready) } else { full.push(ready) }
    }
  }

  for ready in short {
    decision = admit(edit roster, ready, :short, check.now)
    if decision is :starts(tower, _) { @holding_back.note_short_start(tower, check.now) }
    decisions.push(decision)
  }

  if @holding_back.applies(check.now) {
    for ready in full { decisions.push(:waits(ready.tower, :gave_way)) }
  } else {
    decisions.append(start_full_trials(edit roster, full, check))
  }

  decisions
}

fn Check.readiness(self, network: Network, tower: TowerId) -> Readiness {
  claim if result is :ready(ready) {
    ready.tower == tower and @is_ready(network, tower, ready.voltage)
  }

  if not has_sun_to_start(@forecast, network.towers[tower].equipment, @now) {
    return :not_ready(:no_sun)
  }

  voltage = @voltages[tower] else return :not_ready(:silent)
  if voltage < battery.full { return :not_ready(:not_full) }

  // The first order comes before there's a rate to go by, and could drain a weaker battery flat.
  if not @attendance[tower].was_heard_at_night { return :not_ready(:not_heard_at_night) }

  :ready(Ready { tower, voltage })
}

// Whether a tower can be spared is asked twice, and both are needed. `objections` is the quick
// search, which answers for all the towers at once and allows for silent ones, but is only tested.
// `admit` is the proved check of rule 1, which would be too slow to make for every tower that has
// to wait.
fn start_full_trials(edit roster: Roster, towers: [Ready], check: Check) -> List<Decision> {
  claim adds_only(towers, check.now, old roster, roster)

  var decisions = List<Decision>()
  if towers.is_empty() { return decisions }

  decisions.reserve(towers.size)
  var against = objections(roster, check)
  for ready in towers {
    if against[ready.tower] is some(obstacle) {
      decisions.push(:waits(ready.tower, obstacle))
    } else {
      decisions.push(admit(edit roster, ready, :full, check.now))
      against = objections(roster, check)  // With one more tower out, fewer can be spared.
    }
  }

  decisions
}

// Every trial starts here, so the roster has the last word whatever the quick search said.
fn admit(edit roster: Roster, ready: Ready, kind: Kind, now: Minute) -> Decision {
  claim roster.adds_at_most(old roster, ready.tower, now, ready.voltage)

  // allow(slow-guard): it costs less than the search for routes that comes after it.
  conflict =
    roster.admit(ready.tower, kind, now, ready.voltage) else return :starts(ready.tower, kind)
  match conflict {
    :cuts_off(village) => :waits(ready.tower, :cuts_off(village, Frozen.of(roster.out())))
    :not_alone => :waits(ready.tower, :not_alone(roster.trials[0].tower))
  }
}

// Says for each tower why the villages couldn't spare it for a full trial, or none if they could.
fn objections(roster: Roster, check: Check) -> List<Obstacle?> {
  out = roster.out()
  beside_out = objections_beside(roster.network, Loss { missing: out })
  silent = silent_towers(check.attendance)
  if silent.is_empty() { return beside_out }

  // A silent tower may have gone dark, so it's no use as an alternative route. But it may well be
  // working, so only a long silence puts a village beyond help.
  long_silent = long_silent_towers(check.attendance, check.now)
  beside_silent =
    objections_beside(roster.network, Loss { missing: out + silent, written_off: long_silent })
  List<Obstacle?>.filled_by(beside_out.size, tower => beside_silent[tower] else beside_out[tower])
}

fn objections_beside(network: Network, loss: Loss) -> List<Obstacle?> {
  missing = Frozen.of(copy loss.missing)
  network.first_lost_without_each(loss).map(village => Obstacle.cuts_off(try village, missing))
}

// For a `cuts_off`, names one of the missing towers on the route that the village would need
// without this one. That takes a search, so it's left until the report.
pub fn blocker(
  network: Network,
  tower: TowerId,
  village: VillageId,
  missing: [TowerId],
) -> TowerId {
  route = network.route_to(village, [tower])
    else panic("a tower that waits for a full trial has an alternative route")
  route.first_where(other => missing.has(other)) else panic("every route is blocked")
}
