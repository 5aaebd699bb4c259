// Whole campaigns against the simulated towers, with the watchdog looking on.
import time
import ./forecast { Forecast, Percent }
import ./mountain { Conditions, Mountain, Silence }
import ./network { Equipment, Network, TowerId }
import ./outlook { Outlook }
import ./outlook_report
import ./radio { Radio }
import ./report
import ./samples { all_towers, equipped, forecast_of, network_of, two_ridges }
import ./simulator { Simulator, World }
import ./watchdog { Watchdog }
import ./trial

const stopped_answering = "Stopped answering, so check these"

data Finished { campaign: Campaign, watchdog: Watchdog, log: List<Text> }

// Runs a campaign, and checks that each estimate's range holds the battery's real endurance.
fn run_watched(
  network: Network,
  forecast: Forecast,
  conditions: Conditions,
  only: Set<TowerId>? = none,
) -> Finished {
  var campaign = Campaign(network, forecast, only), log = List<Text>()
  var watchdog = Watchdog(network, only, is_sun_as_planned(forecast, conditions))
  with World = Mountain(network, forecast, conditions) {
    with Radio = Simulator(none) {
      run(edit campaign, now => watchdog.advance_to(now), line => log.push(line))
    }

    for tower in 0..network.towers.size { expect not World.is_paused(tower) }
    watchdog.check_end()
  }

  check_report(campaign, only)
  for id, tower in network.towers {
    :tested(trial, _) = campaign.outcome(id) else continue
    expect trial.ending is not none
    if trial.estimate() is some(estimate) {
      health = conditions.health_percent.get(tower.name) else 100
      Equipment { battery_wh, load_watts, .. } = tower.equipment
      expect estimate.at_least * load_watts * 100 <= battery_wh * 60 * health
      expect estimate.at_most * load_watts * 100 >= battery_wh * 60 * health
    }
  }

  Finished { campaign, watchdog, log }
}

// Every tower is in the report once or more: ranked if it has an estimate, and with a reason unless
// it had a full trial that gave one and reached the floor. Those not chosen are only named, last.
// Any of them may also have stopped answering, which is for `check_silences`.
fn check_report(campaign: Campaign, only: Set<TowerId>?) {
  parts = report.render(campaign).split_text("\n\n").map(part => part.lines())
  var others = List<Text>()
  for id, tower in campaign.roster.network.towers {
    if only is some(chosen) and not chosen.has(id) { others.push(tower.name) }
    expect (campaign.outcome(id) is :not_chosen) == others.has(tower.name)

    rows = parts[0].count(line => line.contains(" {tower.name} "))
    titles = parts
      .filter(lines => lines.any(line => line.starts_with("  {tower.name}: ")))
      .map(lines => lines[0])
      .filter(title => title != stopped_answering)
    match campaign.outcome(id) {
      :not_chosen => expect rows == 0 and titles == []
      :skipped(_) => expect rows == 0 and titles == ["Skipped"]
      :tested(tested, is_recharged) => {
        expect rows == if tested.estimate() is none { 0 } else { 1 }
        is_whole = rows == 1 and tested.kind is :full and tested.ending == :reached_floor
        expect titles.has("Shortened") == not is_whole and not titles.has("Skipped")
        expect titles.has("Not seen full again, so check these") == not is_recharged
      }
    }
  }

  if others.is_empty() {
    expect parts.all(lines => lines[0] != "Not chosen for this run")
  } else {
    expect parts[parts.size - 1] == ["Not chosen for this run", "  {others.join(", ")}."]
  }
}

// The report tells of just those towers that the watchdog couldn't reach at three checks or more.
// A tower is out from the start of its trial until it's full again, as the log has them.
fn Finished.check_silences(self) {
  forecast = @campaign.forecast
  var expected: List<Text> = [stopped_answering]
  for tower, missed in @watchdog.unreachable {
    if missed.size < 3 { continue }
    events = @log.filter(line => line.contains("  T{tower}: "))
    while_out = missed.count(at => {
      latest = events.last_where(line => line < forecast.label(at) + "~") else return false
      not latest.ends_with("full again")
    })

    var line = "  T{tower}: No answer for {time_of(missed.size)} in all,"
      + " first at {forecast.label(missed[0])}."
    if while_out > 0 {
      line += " For {time_of(while_out)} of that, it was being tested or recharged."
    }

    if missed.has(@watchdog.last_check) { line += " It was still silent at the end." }
    expected.push(line)
  }

  parts = report.render(@campaign).split_text("\n\n").map(part => part.lines().join("\n"))
  expect parts.filter(part => part.starts_with(stopped_answering))
    == if expected.size > 1 { [expected.join("\n")] } else { [] }
}

fn time_of(checks: Int) -> Text { "{checks / 12}h{(checks % 12 * 5).zero_pad(2)}m" }

// Plans count on 80% of the forecast, so their promises hold for any weather that's no duller.
fn is_sun_as_planned(forecast: Forecast, conditions: Conditions) -> Bool {
  every day, expected in forecast.sun_percent {
    (conditions.sun_percent.get(day) else expected) * 5 >= expected * 4
  }
}

fn dullest_planned(forecast: Forecast) -> List<Percent> {
  forecast.sun_percent.map(expected => (expected * 4).ceil_div(5))
}

fn Finished.ending(self, tower: TowerId) -> trial.Ending? {
  if @campaign.outcome(tower) is :tested(tested, _) { tested.ending } else { none }
}

fn silence(tower: Int, start: Int, minutes: Size) -> Silence {
  Silence {
    tower: "T{tower}",
    date: time.Date { year: 2027, month: 5, day: 10 + start / 1440 },
    time: time.TimeOfDay.from_ms_since_midnight(start % 1440 * 60_000),
    minutes,
  }
}

test "in good weather every tower is tested, some of them together" {
  finished = run_watched(two_ridges(), forecast_of([100; 8]), Conditions {})
  expect finished.campaign.is_finished() and finished.watchdog.most_out == 2
  for tower in 0..4 { expect finished.ending(tower) == :reached_floor }
  expect finished.ending(4) == :time_up
}

// Every battery is full at the first check, at midnight, when there's never enough sun to start.
test "a sunny forecast isn't blamed for a tower that went silent, or never filled up" {
  network = network_of(1, [0], [], [[0]])
  forecast = forecast_of([100, 100])

  silent_since = each(5, 8 * 60)  // At 08:00 there's enough sun, but the battery isn't full yet.
  silent = run_watched(network, forecast, Conditions { silences: [silence(0, silent_since, 2880)] })
  expect silent.campaign.outcome(0) == :skipped(:silent)

  dull = run_watched(network, forecast, Conditions { sun_percent: [15, 15] })
  expect dull.campaign.outcome(0) == :skipped(:not_full)
}

table Kit       | battery_wh: Int | load_watts: Int | panel_watts: Int {
  usual         | 2400            | 50              | 500
  small_panel   | 2400            | 40              | 130
  heavy_load    | 6800            | 200             | 900
  light_load    | 500             | 12              | 400
  large_battery | 9000            | 75              | 450
}

fn Kit.equipment(self) -> Equipment {
  Equipment { battery_wh: @battery_wh, load_watts: @load_watts, panel_watts: @panel_watts }
}

// No village needs these towers, so their trials shouldn't affect each other.
test "a tower's trial is planned for its own equipment, whatever the others have" {
  (own, other) = (each(Kit.all).equipment(), each(Kit.all).equipment())
  network = network_of(3, [0, 1, 2], [], [])
  forecast = forecast_of([100, 60, 90])
  conditions = Conditions {
    health_percent: Map.of_pairs([("T1", each(100, 45))]),
    sun_percent: dullest_planned(forecast),
  }

  mixed = run_watched(equipped(network, [other, own, other]), forecast, conditions)
  alike = run_watched(equipped(network, [own, own, own]), forecast, conditions)
  expect mixed.ending(1) is not none
  expect mixed.campaign.outcome(1) == alike.campaign.outcome(1)
}

// The battery lasts two hours, and its tower goes silent for good after each check in turn.
test "a failing battery stays above its floor, whenever contact is lost" {
  conditions = Conditions {
    health_percent: Map.of_pairs([("T0", 4)]),
    silences: [silence(0, 7 * 60 + each(0..18) * 5, 1440)],
  }

  towers: List<TowerId> = each([0], [0, 1])
  finished = run_watched(network_of(2, [0, 1], [], [towers]), forecast_of([100]), conditions)
  expect finished.ending(0) != :time_up
}

// Returns the lowest voltage that a battery reaches on a clear day while its charging is paused.
fn lowest_while_paused(minutes_it_lasts: Int) -> Int {
  equipment = Equipment { battery_wh: minutes_it_lasts, load_watts: 60, panel_watts: 600 }
  network = equipped(network_of(1, [0], [], [[0]]), [equipment])
  var campaign = Campaign(network, forecast_of([100])), lowest = 25_600_000
  with World = Mountain(network, forecast_of([100]), Conditions {}) {
    with Radio = Simulator(none) {
      run(
        edit campaign,
        now => {
          was_paused = World.is_paused(0)
          World.advance_to(now)
          if was_paused { lowest = min(lowest, World.microvolts(0)) }
        },
        _ => {},
      )
    }
  }

  lowest / 1000
}

test "the first order doesn't take a nearly dead battery below its floor" {
  expect lowest_while_paused(each(5, 15, 60, 61)) >= 24_800
}

type FewMinutes = Int where 1 <= it <= 120
type Early = Int where 0 <= it <= 9 * 60

// The battery is at 1% of its rating, so the map gives no hint of how weak it is.
test "the rules hold however weak a battery is, and one that outlasts an hour is tested" (
  minutes_it_lasts: FewMinutes,
  is_sole_route: Bool,
  silences: List<(Early, u8)>,
) {
  equipment = Equipment { battery_wh: minutes_it_lasts * 100, load_watts: 60, panel_watts: 600 }
  network = equipped(network_of(1, [0], [], if is_sole_route { [[0]] } else { [] }), [equipment])
  conditions = Conditions {
    health_percent: Map.of_pairs([("T0", 1)]),
    silences: silences.map(((start, minutes)) => silence(0, start, minutes)),
  }

  finished = run_watched(network, forecast_of([100, 100]), conditions)
  finished.check_silences()
  if minutes_it_lasts > 60 and silences.is_empty() { expect finished.ending(0) is not none }
}

type RatedHours = Int where 10 <= it <= 300
type Load = Int where 10 <= it <= 200
type NearlyWorn = Int where 50 <= it <= 110

// Rule 9. The monsoon has no sun and outlasts every battery, so any worn one costs its village
// hours.
test "a battery that's called worn really is, and one that really is gets listed" (
  rated_hours: RatedHours,
  load_watts: Load,
  health: NearlyWorn,
  silences: List<(Daytime, u8)>,
) {
  equipment = Equipment {
    battery_wh: rated_hours * load_watts,
    load_watts,
    panel_watts: 15 * load_watts,
  }

  conditions = Conditions {
    health_percent: Map.of_pairs([("T0", health)]),
    silences: silences.map(((start, minutes)) => silence(0, start, minutes)),
  }

  // Beside a tower that isn't measured, T0 has a full trial and is still needed.
  towers: List<TowerId> = each([0], [0, 1])
  network = equipped(network_of(2, [0, 1], [], [towers]), [equipment, equipment])
  finished = run_watched(network, forecast_of([100]), conditions, Set.of([TowerId(0)]))
  monsoon = forecast_of([0; 14])
  text = outlook_report.render(network, monsoon, Outlook.after(finished.campaign, monsoon))
  (_, batteries) = text.cut_text("Batteries to replace")
  listed = (batteries else "").cut_text("  T0: ").1
  if health < 80 { expect listed is not none }
  if listed is some(state) and state[0].is_digit() { expect health < 80 }
}

// Runs one tower's trial in good contact, and then again with contact lost for good: just after the
// first order, and just after the last, which leaves the most to make up. Returns the first run.
fn run_losing_contact(
  equipment: Equipment,
  kind: trial.Kind,
  forecast: Forecast,
  sun_percent: [Percent],
) -> Finished {
  network = equipped(network_of(1, [0], [], if kind is :short { [[0]] } else { [] }), [equipment])
  in_contact = run_watched(network, forecast, Conditions { sun_percent })
  :tested(tested, _) = in_contact.campaign.outcome(0) else return in_contact
  for lost_at in [tested.started + 1, max(tested.ordered_until - 14, tested.started + 1)] {
    conditions = Conditions { sun_percent, silences: [silence(0, lost_at, forecast.end())] }
    expect run_watched(network, forecast, conditions).ending(0) == :lost_contact
  }

  in_contact
}

// No rate is known yet, so no proof keeps the first order above the floor. The larger panels fill
// the battery soon after dawn, when a plan for a dull day can't count on them to carry the load.
test "a battery that barely lasts an hour keeps its floor after a first order, however early" {
  equipment = Equipment { battery_wh: 61, load_watts: 60, panel_watts: each(400, 700, 1500, 6000) }
  forecast = forecast_of([each(35, 100)])
  sun_percent = each(dullest_planned(forecast), forecast.sun_percent, [100])
  finished = run_losing_contact(equipment, each(trial.Kind.all), forecast, sun_percent)
  expect finished.ending(0) is not none
}

// On each forecast, some of these batteries only just can or can't be tested into the night.
test "a battery keeps its floor through nights and dull days, even if contact is lost" {
  hours_it_lasts = each(1..=30) * 4
  equipment = Equipment { battery_wh: hours_it_lasts * 50, load_watts: 50, panel_watts: 500 }
  forecast = forecast_of([100, each(100, 30, 0), 100, 100])
  finished = run_losing_contact(equipment, :full, forecast, dullest_planned(forecast))
  expect finished.ending(0) is not none
}

type Spot = Int where 0 <= it < 5
type Sun = List<Percent> where 1 <= it.size <= 4

// Each link is there or not, and each village has two towers, which may be the same one.
data Landscape {
  links: [Bool; 10],
  second_uplink: Spot,
  villages: [(Spot, Spot); 2],
  kits: [Kit; 5],
  lost_health: [LostPercent; 5],
  clouds: Sun,
  weather: Weather,
  silences: List<(Spot, Daytime, u8)>,
}

type Weather = as_forecast | dullest_planned | surprise(Sun)
type LostPercent = Int where 0 <= it <= 99
type Daytime = Int where 9 * 60 <= it <= 40 * 60

fn Landscape.network(self) -> Network {
  var pairs = List<(TowerId, TowerId)>(), at = 0
  for a in 0..5 {
    for b in 0..a {
      if @links[at] or b == a - 1 { pairs.push((a, b)) }  // A chain keeps every tower connected.
      at += 1
    }
  }

  villages = @villages.map(((a, b)) => List<TowerId>() + [a, b])
  equipped(network_of(5, [0, @second_uplink], pairs, villages), @kits.map(kit => kit.equipment()))
}

fn run_in(landscape: Landscape, only: Set<TowerId>?) {
  forecast = forecast_of(landscape.clouds.map(cloud => 100 - cloud))
  var conditions = Conditions {
    sun_percent: match landscape.weather {
      :as_forecast => []
      :dullest_planned => dullest_planned(forecast)
      :surprise(sun) => sun
    },
  }

  for tower, lost in landscape.lost_health { conditions.health_percent["T{tower}"] = 100 - lost }
  for (tower, start, minutes) in landscape.silences {
    conditions.silences.push(silence(tower, start, minutes))
  }

  run_watched(landscape.network(), forecast, conditions, only).check_silences()
}

test "the rules hold on any map, in any weather, with any equipment" (landscape: Landscape) {
  run_in(landscape, none)
}

test "the rules hold whichever towers are chosen" (landscape: Landscape, is_left_out: [Bool; 5]) {
  run_in(landscape, Set.of(all_towers(5).filter(id => not is_left_out[id])))
}

test "the rules hold when calls are lost, late or out of order" {
  network = network_of(3, [0, 1], [(0, 2), (1, 2)], [[0, 1], [2]])
  _ = simulate(() => run_watched(network, forecast_of([100]), Conditions {}))
}

test "a run that's canceled leaves no tower paused" {
  network = two_ridges()
  forecast = forecast_of([100; 4])
  var campaign = Campaign(network, forecast)
  simulator = Simulator(1)
  with World = Mountain(network, forecast, Conditions {}) {
    with Radio = simulator {
      // The cancel comes during a survey, during the orders, or between two checks.
      tasks.limit_waits(12h + each(1s, 3s, 1m), () => {
        run(edit campaign, now => simulator.wait_until(now), _ => {})
      })
    }

    for tower in 0..5 { expect not World.is_paused(tower) }
  }

  expect campaign.roster.out() == [0, 1]
  expect campaign.roster.trials.all(running => running.ending == :interrupted)
}
