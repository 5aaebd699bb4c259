import ./forecast { Percent, day, hour }
import ./network { Equipment, Village, VillageId }
import ./report
import ./samples {
  SmallPanel, after_first_night, all_towers, equipped, forecast_of, hear, network_of, noon,
  sunny_week, two_ridges, usual,
}
import ./watchdog

const full: Millivolts? = 25_600
const low: Millivolts? = 25_000

fn Campaign.started(edit self) -> List<TowerId> {
  @take_events().filter(event => event.change is :started(_)).map(event => event.tower)
}

// Returns the village that kept a tower waiting, and the missing tower that the report would name.
fn Campaign.blocked_by(self, tower: TowerId) -> (VillageId, TowerId) {
  :skipped(:cuts_off(village, missing)) = @outcome(tower) else panic("no village needed it")
  (village, scheduler.blocker(@roster.network, tower, village, missing.value))
}

fn two_uplinks() -> Network { network_of(2, [0, 1], [], [[0, 1]]) }

test "full trials start together until a village would be at risk" {
  var campaign = sunny_week(network_of(4, [0, 2], [(0, 1), (2, 3)], [[1, 3]]))
  hear(edit campaign, noon, [full; 4])
  expect campaign.started() == [0, 1]
  expect campaign.blocked_by(2) == (0, 1)
}

test "a short trial goes first, and alone" {
  var campaign = sunny_week(two_ridges())
  hear(edit campaign, noon, [full; 5])
  expect campaign.take_events() == [Event { at: noon, tower: 4, change: :started(:short) }]
}

test "full trials hold back for a short one that isn't ready, but only for a day" {
  var campaign = sunny_week(two_ridges())
  hear(edit campaign, noon, [full, full, full, full, low])
  expect campaign.outcome(0) == :skipped(:gave_way)
  hear(edit campaign, day + noon, [full, full, full, full, low])
  expect campaign.started() == [0, 1]
}

test "each short trial earns the next another day, in the first half of the forecast" {
  days = each(2, 7)
  network = network_of(3, [0, 1, 2], [], [[0], [1]])
  var campaign = after_first_night(network, forecast_of(List<Percent>.filled(days, 100)))
  hear(edit campaign, noon, [full, low, full])
  hear(edit campaign, noon + 15, [none, low, full])
  expect campaign.started() == [0]

  hear(edit campaign, day + noon - 5, [full, low, full])
  expect campaign.started().has(2) == (days == 2)
}

// T0 and T1 await short trials, and T2 a full one. The present limit is the first day.
test "a full trial that's ready waits only while the forecast leaves room for a short one" (
  panels: [SmallPanel; 2],
  sun_percent: [Percent; 2],
) {
  weak = panels.map(panel_watts => Equipment { ..usual, panel_watts })
  network = equipped(network_of(3, [0, 1, 2], [], [[0], [1]]), [
    weak[0],
    weak[1],
    Equipment { ..usual, panel_watts: 50_000 },
  ])
  forecast = forecast_of([max(sun_percent[0], 10), sun_percent[1]])
  waiting = after_first_night(network, forecast)
  var is_short_trial_ahead = false
  for check in reverse 7 * 12..2 * 288 {
    now = check * 5
    if weak.any(equipment => forecast.deepest_drain(equipment, now, now + hour) == hour) {
      is_short_trial_ahead = true
    }

    if now <= 16 * hour {
      var campaign = copy waiting
      hear(edit campaign, now, [low, low, full])
      expect campaign.started() == if is_short_trial_ahead { [] } else { [2] }
    }
  }
}

test "the sun that's forecast for a tower holds nothing back once its short trial has started" {
  no_panel = Equipment { ..usual, panel_watts: 1 }
  var campaign = sunny_week(equipped(network_of(3, [0, 1, 2], [], [[0], [1]]), [usual, no_panel]))
  hear(edit campaign, noon, [full, low, full])
  hear(edit campaign, noon + 15, [none, low, full])
  hear(edit campaign, noon + 20, [full, low, full])
  expect campaign.started() == [0, 2]
}

test "a trial needs an answer, a full battery and enough of the day's sun" {
  var campaign = sunny_week(two_uplinks())
  hear(edit campaign, noon, [none, low])
  expect campaign.outcome(0) == :skipped(:silent) and campaign.outcome(1) == :skipped(:not_full)

  campaign = sunny_week(two_uplinks())
  hear(edit campaign, 16 * hour, [full, low])
  expect campaign.outcome(0) == :skipped(:no_sun)
}

test "a trial needs its own tower to have answered after an hour of darkness" {
  heard = each(0..(day + noon) / 5) * 5
  tower = each(0, 1)
  var campaign = Campaign(two_uplinks(), forecast_of([100; 7]))
  hear(edit campaign, heard, List.filled_by(2, other => if other == tower { low } else { none }))
  hear(edit campaign, day + noon, [full, full])

  is_night = hour <= heard <= 6 * hour or 19 * hour <= heard <= day + 6 * hour
  expect campaign.started() == if is_night { [tower] } else { [] }
  expect campaign.outcome(1 - tower) == :skipped(:not_heard_at_night)
}

test "whether there's enough sun to start depends on the tower's own panel and load" {
  poor = each(Equipment { ..usual, panel_watts: 100 }, Equipment { ..usual, load_watts: 250 })
  poor_tower = each(0, 1)
  equipment = List.filled_by(2, tower => if tower == poor_tower { poor } else { usual })
  var campaign = sunny_week(equipped(two_uplinks(), equipment))
  hear(edit campaign, 14 * hour, [full, full])
  expect campaign.started() == [1 - poor_tower]
  expect campaign.outcome(poor_tower) == :skipped(:no_sun)
}

test "a skipped tower is explained by the closest that it came" {
  var campaign = sunny_week(two_uplinks())
  hear(edit campaign, noon, [full, full])
  hear(edit campaign, noon + 5, [full, none])
  expect campaign.blocked_by(1) == (0, 0)
}

test "of two times that it came as close, the later one explains it" {
  var campaign = sunny_week(two_ridges())
  hear(edit campaign, noon, [full, full, full, full, low])
  expect campaign.outcome(2) == :skipped(:gave_way)
  hear(edit campaign, day + noon, [full, full, full, full, low])
  expect campaign.blocked_by(2) is (0, _)
}

fn sunny_week_for(only: [TowerId], network: Network) -> Campaign {
  sunny_week(network, Set.of(only))
}

test "only the chosen towers are tested, and the campaign is finished once they're recharged" {
  var campaign = sunny_week_for([1], network_of(3, [0, 1, 2], [], [[0, 1, 2]]))
  hear(edit campaign, noon, [full; 3])
  expect campaign.started() == [1]

  hear(edit campaign, noon + 15, [full, none, full])
  expect not campaign.is_finished()
  hear(edit campaign, noon + 20, [full; 3])
  expect campaign.is_finished() and campaign.started() == []
  expect campaign.outcome(0) == :not_chosen and campaign.outcome(2) == :not_chosen
}

test "a tower that isn't chosen is an alternative route, but only while it answers" {
  var campaign = sunny_week_for([0], two_uplinks())
  hear(edit campaign, noon, [full, none])
  expect campaign.blocked_by(0) == (0, 1)

  hear(edit campaign, noon + 5, [full, full])
  expect campaign.started() == [0] and campaign.roster.trial_of(0).kind is :full

  hear(edit campaign, noon + 20, [25_590, none])
  expect campaign.roster.trial_of(0).ending == :needed_by(0)
}

test "a chosen full trial doesn't hold back for a short one, even if every tower is chosen" {
  only: List<TowerId> = each([0, 1, 4], [0, 1, 2, 3, 4])
  var campaign = sunny_week_for(only, two_ridges())
  hear(edit campaign, noon, [full, full, full, full, low])
  expect campaign.started() == [0, 1]

  hear(edit campaign, noon + 5, [25_590, 25_590, full, full, full])
  expect campaign.outcome(4) == :skipped(:not_alone(0))
}

test "of the chosen towers that are ready together, a short trial goes first, and alone" {
  var campaign = sunny_week_for([0, 4], two_ridges())
  hear(edit campaign, noon, [full; 5])
  expect campaign.started() == [4]
  expect campaign.blocked_by(0) == (1, 4)
}

test "a chosen tower that's ready still waits while its village's other tower is out" {
  var campaign = sunny_week_for([1, 0], two_uplinks())
  hear(edit campaign, noon, [full, full])
  expect campaign.started() == [0]

  hear(edit campaign, noon + 15, [none, full])
  hear(edit campaign, noon + 20, [low, full])
  expect campaign.blocked_by(1) == (0, 0)

  hear(edit campaign, noon + 25, [full, full])
  expect campaign.started() == [1]
}

table Reading  | voltage: Millivolts? {
  no_answer    | none
  part_charged | low
  charged      | full
}

// There's enough sun for a trial if a tower that was ready would start one.
fn has_enough_sun(network: Network, forecast: Forecast, now: Minute) -> Bool {
  var campaign = after_first_night(network, forecast)
  hear(edit campaign, now, [full])
  campaign.started() == [0]
}

test "a tower is skipped for what stopped it when there was last enough sun, if there ever was" (
  clouds: [Percent; 3],
  checks: List<(u8, Reading)>,
) {
  network = network_of(1, [0], [], [[0]])
  forecast = forecast_of(clouds.map(cloud => 100 - cloud))
  var campaign = after_first_night(network, forecast), now = hour, expected: Obstacle = :no_sun
  for (wait, reading) in checks {
    now += (Int(wait) + 1) * 5
    hear(edit campaign, now, [reading.voltage])
    if has_enough_sun(network, forecast, now) {
      if reading is :charged {
        expect campaign.started() == [0]
        return
      }

      expected = if reading is :no_answer { :silent } else { :not_full }
    }

    expect campaign.outcome(0) == :skipped(expected)
  }
}

test "an interruption doesn't replace the reason for which a trial had already ended" {
  var campaign = sunny_week(two_uplinks())
  hear(edit campaign, noon, [full, full])
  hear(edit campaign, noon + 15, [none, full])
  expect campaign.interrupt(noon + 20) == [Message { tower: 0, order: :resume }]
  expect campaign.roster.trial_of(0).ending == :lost_contact
}

test "a tower that's lost stays out until it's seen full, and then the next one starts" {
  var campaign = sunny_week(two_uplinks())
  hear(edit campaign, noon, [full, full])
  expect campaign.started() == [0]

  hear(edit campaign, noon + 15, [none, full])
  expect campaign.take_events()
    == [Event { at: noon + 15, tower: 0, change: :ended(:lost_contact) }]
  hear(edit campaign, noon + 20, [low, full])
  expect campaign.started() == [] and campaign.outcome(0) is :tested(_, false)

  hear(edit campaign, noon + 25, [full, full])
  expect campaign.started() == [1] and campaign.outcome(0) is :tested(_, true)
  expect not campaign.is_finished()
}

test "a silent tower doesn't count as an alternative route" {
  var campaign = sunny_week(two_uplinks())
  hear(edit campaign, noon, [full, none])
  expect campaign.blocked_by(0) == (0, 1)
}

test "a village that's beyond help doesn't hold up trials elsewhere" {
  var campaign = sunny_week(network_of(3, [0, 1, 2], [], [[0, 1], [2]]))
  hear(edit campaign, day + noon, [full, full, none])
  expect campaign.started() == [0]
}

// V0 has the routes T0-T1 and T2, and T2 has long been silent.
test "one missed check on a village's last route doesn't free the rest of that route for a trial" {
  var campaign = sunny_week(network_of(3, [0, 2], [(0, 1)], [[1, 2]]))
  hear(edit campaign, noon, [full, full, none])
  hear(edit campaign, noon + 5, [full, none, none])
  expect campaign.started() == []
}

test "a trial ends when a village's other route has been silent for 15 minutes" {
  var campaign = sunny_week(network_of(4, [0, 1, 2, 3], [], [[0, 1], [2, 3]]))
  hear(edit campaign, noon, [full; 4])
  expect campaign.started() == [0, 2]

  hear(edit campaign, noon + 10, [25_590, none, 25_590, full])
  expect campaign.take_events() == []
  expect campaign.check(noon + 15, [25_590, none, 25_590, full])
    .has(Message { tower: 0, order: :resume })
  expect campaign.take_events()
    == [Event { at: noon + 15, tower: 0, change: :ended(:needed_by(0)) }]
}

// V0 has the routes T0-T1-T2 and T3. V1 has the routes T4 and T3.
fn long_ridge() -> Network { network_of(5, [0, 3, 4], [(0, 1), (1, 2)], [[2, 3], [3, 4]]) }

test "trials end all along the remaining route, for every village that's left with one" {
  var campaign = sunny_week(long_ridge())
  hear(edit campaign, noon, [full, full, full, low, full])
  expect campaign.started() == [0, 1, 2, 4]

  hear(edit campaign, noon + 10, [25_590, 25_590, 25_590, none, 25_590])
  orders = campaign.check(noon + 15, [25_590, 25_590, 25_590, none, 25_590])
  expect orders == [0, 1, 2, 4].map(tower => Message { tower, order: :resume })
  expect campaign.roster.trials.map(trial => trial.ending)
    == List<Ending?>() + [:needed_by(0), :needed_by(0), :needed_by(0), :needed_by(1)]
}

test "a short trial carries on when a village comes to depend on its tower" {
  var campaign = sunny_week(network_of(2, [0, 1], [], [[0], [0, 1]]))
  hear(edit campaign, noon, [full, full])
  hear(edit campaign, noon + 15, [25_590, none])
  expect campaign.roster.trial_of(0).ending is none
}

test "one missed check is enough to rule a tower out as a route, beside those that are out" {
  var campaign = sunny_week(network_of(3, [0, 1, 2], [], [[0, 1, 2]]))
  hear(edit campaign, noon, [full, low, low])
  hear(edit campaign, noon + 5, [full, full, none])
  expect campaign.started() == [0]
}

// Says for each village whether it's connected without these towers.
fn Campaign.connections(self, down: [TowerId]) -> List<Bool> {
  network = @roster.network
  watchdog.connections(network, List.filled_by(network.towers.size, tower => down.has(tower)))
}

fn Campaign.towers_where(self, is_wanted: fn(Trial) -> Bool) -> List<TowerId> {
  @roster.trials.filter(trial => is_wanted(trial)).map(trial => trial.tower)
}

type Spot = Int where 0 <= it < 6

// The towers form a ring with up to three uplinks, so most villages have several long routes.
data Ring { uplinks: [Spot; 3], shortcut: (Spot, Spot), villages: [(Spot, Spot); 2], late: Spot }

fn Ring.network(self) -> Network {
  links = List<(TowerId, TowerId)>.filled_by(6, tower => (tower, (tower + 1) % 6)) + [@shortcut]
  uplinks = List<TowerId>() + [@uplinks[0], (@uplinks[1] + 1) % 6, @uplinks[2]]
  network_of(6, uplinks, links, @villages.map(((a, b)) => List<TowerId>() + [a, (a + 1 + b) % 6]))
}

test "whichever towers go silent, trials cost no village the connection that it has left" (
  ring: Ring,
) {
  for mask in 1..64 {
    silent = all_towers(6).filter(tower => (mask >> tower) % 2 == 1)
    var campaign = sunny_week(ring.network())
    hear(edit campaign, day + noon, List.filled_by(6, tower => if tower == ring.late {
      low
    } else {
      full
    }))

    best = campaign.connections(silent)

    for minutes in 5..=15 by 5 {
      voltages = List.filled_by(6, tower => if silent.has(tower) { none } else { full })
      hear(edit campaign, day + noon + minutes, voltages)
      if campaign.roster.trials.any(trial => trial.kind is :full and trial.started > day + noon) {
        expect campaign.connections(silent + campaign.roster.out()) == best
      }
    }

    paused = campaign.towers_where(trial => trial.kind is :full and trial.ending is none)
    expect campaign.connections(silent + paused) == best

    // No trial was ended for a village that didn't need it.
    for trial in campaign.roster.trials {
      if trial.ending is some(:needed_by(village)) {
        expect best[village] and not campaign.connections(silent + campaign.roster.out())[village]
      }
    }
  }
}

type MissedChecks = Int where 0 <= it <= 4

test "towers that went silent at different times let just those trials start that leave a route" (
  ring: Ring,
  missed: [MissedChecks; 6],
) {
  var campaign = sunny_week(ring.network())
  for to_go in reverse 0..=4 {
    answer = if to_go == 0 { full } else { low }
    voltages = List.filled_by(6, tower => if to_go < missed[tower] { none } else { answer })
    hear(edit campaign, day + noon - to_go * 5, voltages)
  }

  // A village is beyond help only if it has had no route for three checks, which is 15 minutes.
  towers = all_towers(6)
  within_help = campaign.connections(towers.filter(tower => missed[tower] >= 3))
  silent = towers.filter(tower => missed[tower] > 0)
  out = campaign.roster.out()
  if campaign.roster.trials.any(trial => trial.kind is :full) {
    expect campaign.connections(silent + out) == within_help
  }

  for tower in towers.filter(tower => not (silent + out).has(tower)) {
    expect campaign.connections(out + [tower]).has(false)
      or campaign.connections(silent + out + [tower]) != within_help
  }
}

// The towers that a check should start, written from the rules in NOTES.md. `silent`
// missed this check, and `long_silent` missed the last three.
fn Campaign.due_to_start(
  self,
  ready: [TowerId],
  already_out: [TowerId],
  silent: [TowerId],
  long_silent: [TowerId],
) -> List<TowerId> {
  sole_routes = ready.filter(tower => @connections([tower]).has(false))
  if already_out.is_empty() and sole_routes.first() is some(tower) { return [tower] }

  var starting = List<TowerId>()
  for tower in ready {
    out = already_out + starting + [tower]
    if not @connections(out).has(false)
        and @connections(out + silent) == @connections(long_silent) {
      starting.push(tower)
    }
  }

  starting
}

// Why a full trial can't join the towers that are out: the first village that it would leave with
// no route, and the first missing tower on the route that this village would have had otherwise.
fn Campaign.reason_to_wait(
  self,
  tower: TowerId,
  out: [TowerId],
  silent: [TowerId],
  long_silent: [TowerId],
) -> Text {
  within_help = @connections(long_silent)
  left = @connections(out + silent + [tower])
  lost = List<VillageId>
    .filled_by(left.size, id => id)
    .find_where(id => within_help[id] and not left[id])
  village = lost else @connections(out + [tower]).find(false) else panic("it could be spared")
  missing = if lost is none { copy out } else { out + silent }
  route = @roster.network.route_to(village, [tower]) else panic("it has an alternative")
  blocker = route.first_where(other => missing.has(other)) else panic("that route is blocked")
  "T{tower}: When it was last ready, {@roster.network.villages[village].name} couldn't have done"
    + " without it and the towers then out or silent, such as T{blocker}."
}

test "each chosen tower starts at the first check at which it's ready and can be spared" (
  ring: Ring,
  has_spur: [Bool; 2],
  is_left_out: [Bool; 6],
  checks: [[Reading; 6]; 10],
) {
  // A village with just one tower makes that tower's trial a short one.
  var villages = copy ring.network().villages
  for at, is_added in has_spur {
    if is_added {
      villages.push(Village { name: "Spur {at}", towers: [(ring.late + at) % 6] })
    }
  }

  towers = all_towers(6)
  var waiting = towers.filter(tower => not is_left_out[tower]), missed = [0; 6]
  var campaign = sunny_week_for(waiting, Network { ..ring.network(), villages })
  var reasons = Map<TowerId, Text>()
  hear(edit campaign, noon - 5, [low; 6])
  for at, answers in checks {
    hear(edit campaign, noon + at * 5, answers.map(answer => answer.voltage))
    for tower in towers {
      missed[tower] = if answers[tower] is :no_answer { missed[tower] + 1 } else { 0 }
    }

    started = campaign.started()
    ready = waiting.filter(tower => answers[tower] is :charged)
    already_out = campaign.roster.out().filter(tower => not started.has(tower))
    silent = towers.filter(tower => missed[tower] > 0)
    long_silent = towers.filter(tower => missed[tower] >= 3)
    expect started == campaign.due_to_start(ready, already_out, silent, long_silent)

    // The others are explained by the last check at which they were ready, whatever came after it.
    for tower in ready {
      if started.has(tower) {
        _ = reasons.swap_remove(tower)
      } else if not campaign.connections([tower]).has(false) {
        ahead = started.filter(other => other < tower or campaign.connections([other]).has(false))
        reasons[tower] = campaign.reason_to_wait(tower, already_out + ahead, silent, long_silent)
      }
    }

    waiting.retain(tower => not started.has(tower))
  }

  _ = campaign.check(noon + 65, [none; 6])  // This ends every trial, without changing a reason.
  for _, reason in reasons { expect report.render(campaign).contains(reason) }
}
