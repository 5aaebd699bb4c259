// Generated networks, against the simulator and a slow model of the outlook's rules in README.md.
import ./battery { Estimate }
import ./forecast { Percent }
import ./mountain { Conditions, Mountain }
import ./network { VillageId }
import ./samples { all_towers, equipped, forecast_of, network_of }

const tower_count = 6
const days = 3

type Spot = Int where 0 <= it < tower_count
type OneOfFour = Int where 0 <= it <= 3

table Battery | percent: Int | is_measured: Bool {
  worn        | 50           | true
  failing     | 15           | true
  just_worn   | 79           | true
  just_sound  | 80           | true
  like_new    | 110          | true
  unmeasured  | 60           | false
}

// A tower is always linked to an earlier one, so every village has a route.
data Site { battery: Battery, size: OneOfFour, panel: OneOfFour, parent: Spot }

data Scene {
  sites: [Site; tower_count],
  second_uplink: Spot,
  more_links: [(Spot, Spot); 2],
  villages: [(Spot, Spot); 4],
  sun_percent: [Percent; days],
}

fn Site.equipment(self) -> Equipment {
  Equipment { battery_wh: 700 + 330 * @size, load_watts: 47, panel_watts: 173 + 139 * @panel }
}

fn Scene.network(self) -> Network {
  var links = List<(TowerId, TowerId)>()
  for id in 1..tower_count { links.push((id, @sites[id].parent % id)) }
  for (a, b) in @more_links { links.push((a, b)) }
  villages = @villages.map(((a, b)) => List<TowerId>.filled_by(2, at => [a, b][at]))
  network = network_of(tower_count, [0, @second_uplink], links, villages)
  equipped(network, @sites.map(site => site.equipment()))
}

// Each estimate's range holds the battery's real endurance, with a little to spare.
fn Scene.ranked(self) -> List<Figures> {
  var ranked = List<Figures>()
  for id, site in @sites {
    if not site.battery.is_measured { continue }
    likely = site.equipment().battery_wh * 60 * site.battery.percent / 4700
    estimate = Estimate { at_least: likely - 10 * id, likely, at_most: likely + 1 + 20 * id }
    ranked.push(Figures(id, site.equipment(), estimate))
  }

  ranked.sorted_by(row => row.likely)
}

fn Scene.outlook(self) -> Outlook { Outlook(@network(), forecast_of(@sun_percent), @ranked()) }

const daylight = [10, 35, 60, 80, 95, 100, 100, 95, 80, 60, 35, 10]  // from 06:00

fn Scene.model_dark(self, tower: TowerId, is_best: Bool, is_new: Bool) -> List<Size> {
  Equipment { battery_wh, load_watts, panel_watts } = @sites[tower].equipment()
  capacity: Int = if is_new {
    battery_wh * 1000
  } else if @ranked().first_where(row => row.tower == tower) is some(row) {
    (if is_best { row.high } else { row.low }) * load_watts * 1000 / 10
  } else {
    return List<Size>.filled_by(if is_best { 0 } else { days * 24 }, hour => hour)
  }

  var dark = List<Size>(), charge = capacity
  for hour in 0..days * 24 {
    sun = (daylight.get(hour % 24 - 6) else 0) * @sun_percent[hour / 24]
    output = panel_watts * 1000 * sun / 10_000
    gain = if is_best { output } else { output * 4 / 5 }
    charge = min(max(charge + gain - load_watts * 1000, 0), capacity)
    if charge == 0 { dark.push(hour) }
  }

  dark
}

fn Scene.model_cut_off(self, is_best: Bool, new: [TowerId]) -> List<List<Size>> {
  network = @network()
  dark = List.filled_by(tower_count, id => @model_dark(id, is_best, new.has(id)))
  var cut_off = List.filled(@villages.size, List<Size>())
  for hour in 0..days * 24 {
    down = all_towers(tower_count).filter(id => dark[id].has(hour))
    for village in network.cut_off(down) { cut_off[village].push(hour) }
  }

  cut_off
}

// The villages that are cut off for longer if this tower is left out of the new ones.
fn Scene.model_needing(self, tower: TowerId, new: [TowerId]) -> List<VillageId> {
  with_it = @model_cut_off(false, new)
  without = @model_cut_off(false, new.filter(other => other != tower))
  List<VillageId>
    .filled_by(@villages.size, id => id)
    .filter(id => without[id].size > with_it[id].size)
}

// The ranked towers whose Range has this many ends under 80% of the rating. An end that's rounded
// up is under 80 only if it was at most 79.
fn Scene.model_with_ends_under_80(self, ends: Int) -> List<TowerId> {
  @ranked()
    .filter(row => {
      Equipment { battery_wh, load_watts, .. } = @sites[row.tower].equipment()
      is_low_under = row.low * load_watts * 100 < 80 * battery_wh * 10
      is_high_under = row.high * load_watts * 100 <= 79 * battery_wh * 10
      [is_low_under, is_high_under].count(is_under => is_under) == ends
    })
    .map(row => row.tower)
}

test "the outlook agrees with a slow model" (scene: Scene) {
  outlook = scene.outlook()
  for id, outage in outlook.towers {
    expect outage.at_best.list() == scene.model_dark(id, true, false)
    expect outage.at_worst.list() == scene.model_dark(id, false, false)
  }

  expect outlook.villages.map(outage => outage.at_best.list()) == scene.model_cut_off(true, [])
  expect outlook.villages.map(outage => outage.at_worst.list()) == scene.model_cut_off(false, [])

  listed = scene.model_with_ends_under_80(2)
    + scene.model_with_ends_under_80(1)
    + all_towers(tower_count).filter(id => not scene.sites[id].battery.is_measured)
  var new = copy listed
  for tower in reverse listed {
    if scene.model_needing(tower, new).is_empty() { new.retain(other => other != tower) }
  }

  expect outlook.plan.replacements.map(replacement => replacement.tower) == new
  expect outlook.plan.cut_off.map(hours => hours.list()) == scene.model_cut_off(false, new)

  // Rule 9.
  expect scene.model_cut_off(false, new) == scene.model_cut_off(false, listed)
  for replacement in outlook.plan.replacements {
    expect replacement.needed_by == scene.model_needing(replacement.tower, new)
    expect not replacement.needed_by.is_empty()
  }
}

fn Outage.fits(self, hour: Int, is_out: Bool) -> Bool {
  if is_out { @at_worst.has(hour) } else { not @at_best.has(hour) }
}

type Share = Int where 80 <= it <= 100

// Rule 8.
test "with 80% to 100% of the sunshine, the simulated outages lie between best and worst" (
  scene: Scene,
  shares: [Share; days],
) {
  (network, outlook) = (scene.network(), scene.outlook())
  conditions = Conditions {
    health_percent: Map.of(
      all_towers(tower_count),
      id => ("T{id}", scene.sites[id].battery.percent),
    ),
    sun_percent: List.filled_by(days, day => (scene.sun_percent[day] * shares[day]).ceil_div(100)),
  }

  var mountain = Mountain(network, forecast_of(scene.sun_percent), conditions)
  for hour in 0..days * 24 {
    mountain.advance_to((hour + 1) * 60)
    dark = all_towers(tower_count).filter(id => mountain.read_meter(id) is none)
    cut_off = network.cut_off(dark)
    for id, outage in outlook.towers { expect outage.fits(hour, dark.has(id)) }
    for id, outage in outlook.villages { expect outage.fits(hour, cut_off.has(id)) }
  }
}
