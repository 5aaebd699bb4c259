import ./forecast { hour }
import ./samples { equipped, forecast_of, noon, two_ridges, usual }
import ./trial { PauseOrder }

fn mountain_with(conditions: Str) -> Mountain {
  Mountain(two_ridges(), forecast_of([100, 100]), json.decode_strict<Conditions>(conditions))
}

fn pause_at(issued: Minute) -> Order { :pause(PauseOrder { issued, expires: issued + 15 }) }

test "batteries sink through the night by their health, and refill by day" {
  var mountain = mountain_with(`{"health_percent": {"T1": 50}}`)
  mountain.advance_to(6 * hour)
  expect mountain.read_meter(0) == 25_250 and mountain.read_meter(1) == 24_900
  mountain.advance_to(noon)
  expect mountain.read_meter(0) == 25_600 and mountain.read_meter(1) == 25_600
}

test "each tower runs on its own battery, load and panel" {
  other = Equipment { battery_wh: 1400, load_watts: 100, panel_watts: 2000 }
  var mountain = Mountain(equipped(two_ridges(), [usual, other]), forecast_of([50]), Conditions {})
  mountain.advance_to(6 * hour)
  expect mountain.read_meter(0) == 25_250 and mountain.read_meter(1) == 24_400

  // The second panel gives 100 W for an hour and then 350 W, which puts back 250 Wh.
  mountain.advance_to(8 * hour)
  expect mountain.read_meter(1) == 24_900
}

test "a pause ends by itself at its expiry" {
  var mountain = mountain_with("\{}")
  mountain.advance_to(noon)
  expect mountain.obey(0, pause_at(noon))
  mountain.advance_to(noon + 15)
  expect mountain.read_meter(0) == 25_590 and not mountain.is_paused(0)
  mountain.advance_to(noon + 20)
  expect mountain.read_meter(0) == 25_600
}

test "a late order neither shortens a newer one nor outlasts its own expiry" {
  var mountain = mountain_with("\{}")
  mountain.advance_to(noon + 15)
  expect mountain.obey(0, pause_at(noon)) and not mountain.is_paused(0)
  expect mountain.obey(0, pause_at(noon + 15)) and mountain.obey(0, pause_at(noon))
  expect mountain.is_paused(0)
  expect mountain.obey(0, :resume) and not mountain.is_paused(0)
}

test "a silent tower neither answers nor obeys" {
  var mountain = mountain_with(
    `{"silences": [{"tower": "T0", "date": "2027-05-10", "time": "12:00", "minutes": 30}]}`
  )
  mountain.advance_to(noon)
  expect mountain.read_meter(0) is none and mountain.read_meter(1) == 25_600
  expect not mountain.obey(0, pause_at(noon)) and not mountain.is_paused(0)
  mountain.advance_to(noon + 30)
  expect mountain.read_meter(0) == 25_600
}

test "a silence falls on the tower and the day that it names" {
  var mountain = mountain_with(
    `{"silences": [{"tower": "T3", "date": "2027-05-11", "time": "12:00", "minutes": 30}]}`
  )
  mountain.advance_to(noon)
  expect mountain.read_meter(3) == 25_600
  mountain.advance_to(24 * hour + noon)
  expect mountain.read_meter(3) is none and mountain.read_meter(0) == 25_600
}

test "a tower goes dark when its battery is empty, as on a day that's duller than forecast" {
  var mountain = mountain_with(`{"health_percent": {"T0": 25}, "sun_percent": [0]}`)
  mountain.advance_to(noon)
  expect mountain.read_meter(0) is none
  mountain.advance_to(24 * hour + noon)
  expect mountain.read_meter(0) == 25_600
}

test "conditions can name only the map's towers" {
  expect mountain_with(`{"health_percent": {"T9": 50}}`) fails map_file.Problem.unknown_tower("T9")
  expect mountain_with(
    `{"silences": [{"tower": "T9", "date": "2027-05-10", "time": "12:00", "minutes": 30}]}`
  ) fails map_file.Problem.unknown_tower("T9")
}
