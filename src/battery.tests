fn fell(minutes: Int, drop: Int) -> Discharge { Discharge { minutes, from: full, to: full - drop } }

test "half the voltage in a day means two days in all" {
  expect fell(24 * 60, 1400).estimate()
    == Estimate { at_least: 2859, likely: 48 * 60, at_most: 2901 }
}

test "a short trial gives a wider range" {
  expect fell(60, 60).estimate() == Estimate { at_least: 2400, likely: 2800, at_most: 3360 }
}

test "a voltage that hardly fell, or rose, gives no estimate" {
  expect fell(60, each(10, 0, -50)).estimate() is none
}

test "the lowest voltage allows for the meter's rounding" {
  expect fell(60, 50).lowest_after(60) == 25_545
  expect fell(60, 50).lowest_after(120) == 25_485
  expect fell(5, 0).lowest_after(20) == 25_565
}
