// Why `Forecast.deepest_drain`, which works by the hour, is as deep as any real battery sinks.
part of forecast

// Whatever charging the forecast allows, the battery is at most `owed` short at `at`, and has never
// been more than `deepest` short.
spec fn Forecast.is_followed(
  self,
  equipment: Equipment,
  start: Int,
  resume: Int,
  at: Int,
  owed: Int,
  deepest: Int,
) -> Bool {
  load = equipment.load_watts * 1000
  every charging: Charging {
    if @allows(charging, equipment, resume) {
      charging.drained(load, start, at) <= owed and charging.stays_within(load, start, at, deepest)
    }
  }
}

// While the supply is steady the drain moves one way, so it's deepest at one end or the other.
proof fn steady(
  charging: Charging,
  load: Int,
  start: Int,
  from: Int,
  to: Int,
  supply: Int,
  owed: Int,
  deepest: Int,
) {
  require start <= from <= to and 0 <= owed <= deepest
  require every at in from..to { (charging.milliwatts.get(at) else 0) >= supply }
  require charging.drained(load, start, from) <= owed
  require charging.stays_within(load, start, from, deepest)
  decreases to - from
  claim charging.drained(load, start, to) <= max(owed + (load - supply) * (to - from), 0)
  claim charging.stays_within(load, start, to, max(owed + (load - supply) * (to - from), deepest))

  if from < to {
    steady(charging, load, start, from, to - 1, supply, owed, deepest)
  }
}

proof fn pause_drains(forecast: Forecast, equipment: Equipment, start: Minute, resume: Minute) {
  require start < resume
  claim forecast.is_followed(
    equipment,
    start,
    resume,
    resume,
    equipment.load_watts * 1000 * (resume - start),
    equipment.load_watts * 1000 * (resume - start),
  )

  load = equipment.load_watts * 1000
  prove every charging: Charging {
    if forecast.allows(charging, equipment, resume) {
      charging.drained(load, start, resume) <= load * (resume - start)
        and charging.stays_within(load, start, resume, load * (resume - start))
    }
  } by {
    steady(charging, load, start, start, resume, 0, 0, 0)
  }
}

proof fn hour_drains(
  forecast: Forecast,
  equipment: Equipment,
  start: Minute,
  resume: Minute,
  at: Int,
  next: Int,
  supply: Int,
  owed: Int,
  deepest: Int,
) {
  require start < resume <= at < next <= forecast.sun_percent.size * 1440
  require next <= (at / 60 + 1) * 60 and supply <= forecast.planned_milliwatts(equipment, at)
  require 0 <= owed <= deepest and forecast.is_followed(equipment, start, resume, at, owed, deepest)
  claim forecast.is_followed(
    equipment,
    start,
    resume,
    next,
    max(owed + (equipment.load_watts * 1000 - supply) * (next - at), 0),
    max(owed + (equipment.load_watts * 1000 - supply) * (next - at), deepest),
  )

  load = equipment.load_watts * 1000
  after = owed + (load - supply) * (next - at)

  prove every charging: Charging {
    if forecast.allows(charging, equipment, resume) {
      charging.drained(load, start, next) <= max(after, 0)
        and charging.stays_within(load, start, next, max(after, deepest))
    }
  } by {
    steady(charging, load, start, at, next, supply, owed, deepest)
  }
}

proof fn refilled(
  forecast: Forecast,
  equipment: Equipment,
  start: Minute,
  resume: Minute,
  full_at: Int,
  deepest: Int,
  minutes: Int,
) {
  require start < resume <= full_at <= forecast.sun_percent.size * 1440
  require deepest <= minutes * equipment.load_watts * 1000
  require forecast.is_followed(equipment, start, resume, full_at, 0, deepest)
  claim forecast.refills(equipment, start, resume, minutes)
}

// `refills` speaks of every charging that's allowed, so it would say nothing if there were none.
pub proof fn some_charging_is_allowed(forecast: Forecast, equipment: Equipment, resume: Minute) {
  claim any charging: Charging { forecast.allows(charging, equipment, resume) }

  milliwatts = range_list(0, forecast.sun_percent.size * 1440)
    .map(at => if at < resume { 0 } else { forecast.planned_milliwatts(equipment, at) })
  prove forecast.allows(Charging { milliwatts }, equipment, resume)
}
