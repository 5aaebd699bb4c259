import ./samples { usual }

test "the range is rounded outward, and the rest to the nearest" {
  expect Figures(3, usual, Estimate { at_least: 1289, likely: 1305, at_most: 1327 })
    == Figures { tower: 3, low: 214, likely: 218, high: 222, percent_of_rating: 45 }
}

test "half a percent is rounded up" {
  equipment = Equipment { ..usual, battery_wh: 2000, load_watts: 60 }
  (likely, percent) = each((1589, 79), (1590, 80))
  estimate = Estimate { at_least: likely, likely, at_most: likely }
  expect Figures(0, equipment, estimate).percent_of_rating == percent
}

// The rating is 50 hours, so a tenth of an hour is 0.2% of it.
test "wear goes by the printed range, rounded outward to whole percentages" {
  (low, high, wear) = each(
    (300, 395, Wear.worn),
    (300, 396, :may_be_worn(60, 80)),
    (399, 400, :may_be_worn(79, 80)),
    (399, 501, :may_be_worn(79, 101)),
    (400, 400, :sound),
  )

  figures = Figures { tower: 0, low, likely: low, high, percent_of_rating: low / 5 }
  expect figures.wear(Equipment { ..usual, battery_wh: 2500 }) == wear
}
