import ./mountain { Conditions, Mountain }
import ./samples { equipped, forecast_of, network_of, usual }

const one_hour = 50_000  // of the usual load

test "an hour that ends with the battery exactly empty is dark" {
  expect dark_hours(forecast_of([0]), usual, 22 * one_hour, 100).list() == [21, 22, 23]
  expect dark_hours(forecast_of([0]), usual, 22 * one_hour + 1, 100).list() == [22, 23]
}

// At 06:00 the panel only just carries the load, and at 17:00 too.
test "a battery owes nothing for its dark hours, and stores nothing beyond full" {
  expect dark_hours(forecast_of([100]), usual, 4 * one_hour, 100).list() == [3, 4, 5, 6, 21, 22, 23]
}

test "a smaller share of the sunshine brings the dark sooner" {
  expect dark_hours(forecast_of([100]), usual, 61 * one_hour / 10, 100).list() == []
  expect dark_hours(forecast_of([100]), usual, 61 * one_hour / 10, 80).list() == [6, 23]
}

type Small = Int where 1 <= it <= 500

test "a tower is dark just when the simulator's is, which goes by the minute" (
  battery_wh: Small,
  load_watts: Small,
  panel_watts: Small,
  days: [Percent; 3],
) {
  equipment = Equipment { battery_wh: battery_wh * 10, load_watts, panel_watts: panel_watts * 7 }
  monsoon = forecast_of(days)
  dark = dark_hours(monsoon, equipment, equipment.battery_wh * 1000, 100)
  var mountain = Mountain(equipped(network_of(1, [0], [], []), [equipment]), monsoon, Conditions {})
  for hour in 0..72 {
    mountain.advance_to((hour + 1) * 60)
    expect dark.has(hour) == (mountain.read_meter(0) is none)
  }
}
