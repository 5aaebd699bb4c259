// When full trials hold back. A short trial needs the network to itself, so full trials that
// overlap for days would starve the towers that matter most.
import ./attendance { minutes_between_checks }
import ./forecast { Forecast, Minute, day }
import ./network { Equipment, Network, TowerId }
import ./trial { has_sun_to_start }

pub type HoldingBack {
  // The towers that are being waited for, each with the last check that has enough sun for it.
  last_chances: Map<TowerId, Minute>,
  halfway: Minute,  // through the forecast
  last_short_start: Minute = 0,
}

// Waits for the towers that need a short trial, except those that the forecast rules out. A run for
// a few chosen towers takes no turns, so it waits for none.
pub fn HoldingBack.new(
  network: Network,
  forecast: Forecast,
  needing_short: [TowerId],
  is_for_chosen: Bool,
) -> HoldingBack {
  var last_chances = Map<TowerId, Minute>()
  if not is_for_chosen {
    for tower in needing_short {
      if last_sunny_check(forecast, network.towers[tower].equipment) is some(at) {
        last_chances[tower] = at
      }
    }
  }

  HoldingBack { last_chances, halfway: forecast.end() / 2 }
}

// A tower may never get ready. So full trials wait at most a day for each short one, and only in
// the first half of the forecast.
pub fn HoldingBack.applies(self, now: Minute) -> Bool {
  now < min(@last_short_start + day, @halfway) and @last_chances.any((_, last) => now <= last)
}

pub fn HoldingBack.note_short_start(edit self, tower: TowerId, now: Minute) {
  _ = @last_chances.swap_remove(tower)
  @last_short_start = now
}

fn last_sunny_check(forecast: Forecast, equipment: Equipment) -> Minute? {
  for check in reverse 0..forecast.end() / minutes_between_checks {
    at = check * minutes_between_checks
    if has_sun_to_start(forecast, equipment, at) { return at }
  }

  none
}
