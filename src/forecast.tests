import ./samples { forecast_of, usual }

// The planner, its claims and the simulator all share this curve.
test "a panel follows the sun from 06:00 to 18:00, in proportion to its size and the forecast" {
  equipment = Equipment { ..usual, panel_watts: 200 }
  forecast = forecast_of([100, 50])
  watts =
    List.filled_by(24, at => forecast.panel_milliwatts(equipment, day + at * hour + 59) / 1000)
  expect watts[6..18] == [10, 35, 60, 80, 95, 100, 100, 95, 80, 60, 35, 10]
  expect watts[..6].sum() == 0 and watts[18..].sum() == 0
}

test "a pause in the midday sun is made up before the battery sinks any further" {
  expect forecast_of([100]).deepest_drain(usual, 12 * hour, 13 * hour) == 60
}

test "a pause that ends at dusk is followed by the night" {
  // It takes 2 h for the pause, 12 h of darkness, and 12 min more in the weak sun of dawn.
  expect forecast_of([100, 100]).deepest_drain(usual, 16 * hour, 18 * hour) == 14 * hour + 12
}

test "a recharge has to end within the forecast, and within three days" {
  expect forecast_of([100]).deepest_drain(usual, 16 * hour, 18 * hour) is none
  expect forecast_of([100]).deepest_drain(usual, 23 * hour, 25 * hour) is none
  expect forecast_of([100, 0, 100, 100]).deepest_drain(usual, 16 * hour, 18 * hour) is not none
  expect forecast_of([100, 0, 0, 0, 100, 100, 100]).deepest_drain(usual, 16 * hour, 18 * hour)
    is none
}

type Days = List<Percent> where 1 <= it.size <= 5
type Start = Int where 0 <= it < 3 * day
type Length = Int where 1 <= it <= day

test "hourly steps agree with a sum by the minute" (days: Days, start: Start, length: Length) {
  forecast = forecast_of(days)
  resume = start + length
  var owed = 50_000 * length, deepest = owed, expected: Int? = none
  for at in resume..min(resume + 3 * 1440, days.size * 1440) {
    owed += 50_000 - forecast.panel_milliwatts(usual, at) * 4 / 5
    deepest = max(deepest, owed)
    if owed <= 0 {
      expected = deepest.ceil_div(50_000)
      break
    }
  }

  expect forecast.deepest_drain(usual, start, resume) == expected
}

test "times are labeled up to the forecast's last moment" {
  expect forecast_of([50]).label(13 * hour + 5) == "2027-05-10 13:05"
  expect forecast_of([50]).label(day) == "2027-05-11 00:00"
}

test "a forecast is read, unless it's empty or impossible" {
  read = `{"first_day": "2027-05-10", "sun_percent": [90, 0]}`
  expect json.decode_strict<Forecast>(read) == forecast_of([90, 0])
  expect json.decode_strict<Forecast>(read.replace("90, 0", "")) fails json.Error { .. }
  expect json.decode_strict<Forecast>(read.replace("90", "101")) fails json.Error { .. }
  expect json.decode_strict<Forecast>(read.replace("2027-05-10", "9999-12-31")) fails json.Error {
    ..,
  }
}
