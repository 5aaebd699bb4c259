import ./forecast { Percent, hour }
import ./samples { SmallPanel, forecast_of, noon, usual }

// A pause from noon until 15:30 takes 175 Wh, and the rest of a clear day gives back 185 Wh.
const last_same_day_resume = 15 * hour + 30
const sunny: List<Percent> = [100, 100, 100, 100, 100]

fn Trial.hear(edit self, now: Minute, voltage: Millivolts?) -> Order? {
  @step(now, voltage, usual, forecast_of(sunny))
}

// Returns a trial whose first order, which lasts until 12:15, has been acknowledged.
fn begun(kind: Kind) -> Trial {
  var trial = Trial(0, kind, noon, 25_600)
  order = PauseOrder { issued: noon, expires: noon + 15 }
  expect trial.hear(noon, 25_600) == :pause(order)
  trial.confirm(order)
  trial
}

// Runs a trial from noon, in good contact, on a battery that lasts this many hours.
fn run(kind: Kind, hours: Int, sun: [Percent]) -> Trial {
  var trial = Trial(0, kind, noon, 25_600), minutes = 0
  while trial.ending is none {
    voltage = (25_600 - 2800 * minutes / (hours * 60) + 5) / 10 * 10
    if trial.step(noon + minutes, voltage, usual, forecast_of(sun)) is some(:pause(order)) {
      trial.confirm(order)
    }

    minutes += 5
  }

  trial
}

test "there's enough sun to start just when an hour's pause would sink the battery no further" (
  panel_watts: SmallPanel,
  sun_percent: [Percent; 2],
) {
  (forecast, equipment) = (forecast_of(sun_percent), Equipment { ..usual, panel_watts })
  for now in 0..=forecast.end() by 5 {
    expect has_sun_to_start(forecast, equipment, now)
      == (forecast.deepest_drain(equipment, now, now + hour) == hour)
  }
}

test "a full trial ends one order's length above the floor" {
  trial = run(:full, 48, sunny)
  expect trial.ending == :reached_floor
  expect trial.discharge == Discharge { minutes: 1430, from: 25_600, to: 24_210 }
}

test "a short trial ends after an hour, with no order reaching past that" {
  trial = run(:short, 48, sunny)
  expect trial.ending == :time_up and trial.ordered_until == noon + 60
  expect trial.discharge?.minutes == 60
}

test "a failing battery ends even a short trial early" {
  trial = run(:short, 2, sunny)
  expect trial.ending == :reached_floor and trial.discharge?.minutes == 20
}

test "a weak battery stops while today's sun can still refill it" {
  trial = run(:full, 16, sunny)
  expect trial.ending == :night_ahead and trial.ordered_until == last_same_day_resume
}

// Offers a renewal to a trial that has been paused throughout, and returns its reason for refusing.
fn refusal(kind: Kind, start: Minute, seen: Discharge, forecast: Forecast) -> Ending? {
  now = start + seen.minutes
  var trial = Trial(0, kind, start, seen.from)
  trial.confirm(PauseOrder { issued: now - 5, expires: now + 10 })
  order = trial.step(now, seen.to, usual, forecast)
  expect (order is some(:pause(_))) == (trial.ending is none)
  trial.ending
}

// The order would expire at 18:00, and by 07:00 the battery could be down another 975 mV.
test "a full trial's battery may sink to exactly 24.20 V in the night, and no lower" {
  lower = each(0, 1)
  seen = Discharge { minutes: 345, from: 25_620 - lower, to: 25_180 - lower }
  expect refusal(:full, noon, seen, forecast_of(sunny))
    == if lower == 0 { none } else { :night_ahead }
}

// The order would expire at 06:40, and by 07:00 the battery could be down another 365 mV.
test "a short trial's battery may sink to exactly 24.80 V in the weak sun of dawn, and no lower" {
  lower = each(0, 1)
  seen = Discharge { minutes: 25, from: 25_640 - lower, to: 25_170 - lower }
  expect refusal(:short, 6 * hour, seen, forecast_of(sunny))
    == if lower == 0 { none } else { :night_ahead }
}

test "a trial stops if a dull day would take the battery under its floor before it's full" {
  seen = Discharge { minutes: 345, from: 25_600, to: 25_260 }
  expect refusal(:full, noon, seen, forecast_of(sunny)) is none
  expect refusal(:full, noon, seen, forecast_of([100, 20, 100, 100, 100])) == :night_ahead
}

test "the floor during the order is the first reason, then the sun, and then the floor after it" {
  weak = Discharge { minutes: 345, from: 25_600, to: 24_600 }
  weaker = Discharge { ..weak, to: 24_250 }
  expect refusal(:full, noon, weaker, forecast_of([100])) == :reached_floor
  expect refusal(:full, noon, weak, forecast_of([100])) == :too_little_sun
  expect refusal(:full, noon, weak, forecast_of(sunny)) == :night_ahead
}

test "a trial stops if the days ahead couldn't recharge it" {
  trial = run(:full, 200, [100, 5, 5, 5, 5])
  expect trial.ending == :too_little_sun and trial.ordered_until == last_same_day_resume
}

test "a battery that starts above 25.60 V is measured from its own first reading" {
  var trial = Trial(0, :full, noon, 25_700)
  if trial.hear(noon, 25_700) is some(:pause(order)) { trial.confirm(order) }
  _ = trial.hear(noon + 15, 25_650)
  expect trial.discharge == Discharge { minutes: 15, from: 25_700, to: 25_650 }
}

test "a trial carries on through a silence that its order outlasts" {
  var trial = begun(:full)
  expect trial.hear(noon + 5, none) is none and trial.hear(noon + 10, none) is none
  expect trial.hear(noon + 15, 25_590)
    == :pause(PauseOrder { issued: noon + 15, expires: noon + 30 })
}

test "a silence that lasts until the expiry ends the trial" {
  var trial = begun(:full)
  expect trial.hear(noon + 15, none) is none and trial.ending == :lost_contact
}

test "an order that wasn't acknowledged spoils later readings, and is still called off" {
  var trial = begun(:full)
  expect trial.hear(noon + 15, 25_590) is some(:pause(_))
  expect trial.hear(noon + 20, 25_600) == :resume
  expect trial.ending == :lost_contact and trial.discharge?.minutes == 15
}

test "a tower is recharged only when it's seen full, and no order can still be in force" {
  var trial = begun(:full)
  expect not trial.is_recharged(noon + 15, 25_600)
  trial.stop(:interrupted)
  expect trial.hear(noon + 5, 25_600) == :resume
  expect not trial.is_recharged(noon + 10, 25_600)
  expect not trial.is_recharged(noon + 15, 25_590) and not trial.is_recharged(noon + 15, none)
  expect trial.is_recharged(noon + 15, 25_600)
}
