import ./forecast { hour }
import ./network { Equipment }
import ./samples { equipped, hear, network_of, noon, sunny_week, usual }

test "the weakest battery comes first, and a range is rounded outward" {
  var campaign = sunny_week(network_of(3, [0, 1, 2], [], [[0, 1, 2]]))
  hear(edit campaign, noon, [25_600, 25_600, 25_600])
  hear(edit campaign, noon + 10, [25_570, 25_550, 25_600])
  hear(edit campaign, noon + 25, [none, none, none])
  hear(edit campaign, noon + 30, [25_600, 25_590, none])
  expect render(campaign) == """
    Battery endurance, weakest first
    #  Tower  Hours      Range  Of rating  Trial  Started                   Measured
    1  T1       9.3   7.7-11.7        19%  full   2027-05-10 12:00  0h10m to 25.55 V
    2  T0      15.6  11.6-23.4        32%  full   2027-05-10 12:00  0h10m to 25.57 V

    Shortened
      T0: Ended early, with 0h10m measured: contact was lost.
      T1: Ended early, with 0h10m measured: contact was lost.

    Skipped
      T2: When it was last ready, V0 couldn't have done without it and the towers then out or silent, such as T0.

    Not seen full again, so check these
      T1: No pause order lasts past 2027-05-10 12:25.

    """
}

test "towers that got no estimate are all explained" {
  network = network_of(5, [0, 1, 2, 3, 4], [], [[0], [0], [1]])
  small_panel = Equipment { ..usual, panel_watts: 60 }
  var campaign = sunny_week(equipped(network, [usual, usual, usual, usual, small_panel]))
  hear(edit campaign, noon, [25_600, 25_600, none, 25_000, 25_000])
  hear(edit campaign, noon + 15, [none, none, none, 25_000, none])
  hear(edit campaign, 17 * hour, [25_600, 25_000, none, 25_000, 25_600])
  expect render(campaign) == """
    No battery's endurance could be estimated.

    Shortened
      T0: Short trial only, as there's no other route to V0, V1. Ended early, with nothing measured: contact was lost. It isn't ranked, since no clear fall in voltage was measured.

    Skipped
      T1: It has no alternative route, so it has to be tested alone. When it was last ready, T0 was out.
      T2: When enough sun for a trial was last forecast, it didn't answer.
      T3: When enough sun for a trial was last forecast, its battery wasn't full, so check its panel.
      T4: The forecast never had enough sun for its panel to make up for a trial that day.

    Stopped answering, so check these
      T2: No answer for 0h15m in all, first at 2027-05-10 12:00. It was still silent at the end.

    """
}

test "each battery is set against its own rating and load, and ties keep the map's order" {
  network = equipped(network_of(4, [0, 1, 2, 3], [], [[0, 1, 2, 3]]), [
    usual,
    Equipment { ..usual, battery_wh: 1200 },
    Equipment { ..usual, load_watts: 40 },
  ])
  var campaign = sunny_week(network)
  hear(edit campaign, noon, [25_600; 4])
  hear(edit campaign, noon + 15, [25_570, 25_570, 25_570, 25_600])
  _ = campaign.interrupt(noon + 20)
  expect render(campaign).lines()[1..5] == [
    "#  Tower  Hours      Range  Of rating  Trial  Started                   Measured",
    "1  T0      23.3  17.5-35.0        49%  full   2027-05-10 12:00  0h15m to 25.57 V",
    "2  T1      23.3  17.5-35.0        97%  full   2027-05-10 12:00  0h15m to 25.57 V",
    "3  T2      23.3  17.5-35.0        39%  full   2027-05-10 12:00  0h15m to 25.57 V",
  ]
}

test "reasons name the towers and villages that were involved" {
  var campaign = sunny_week(network_of(4, [0, 1, 2, 3], [], [[0, 1], [2], [3]]))
  hear(edit campaign, noon, [25_000, 25_000, 25_600, 25_600])
  hear(edit campaign, noon + 5, [25_600, 25_000, 25_590, 25_600])
  hear(edit campaign, noon + 20, [none; 4])
  report = render(campaign)
  expect report.contains("T2: Short trial only, as there's no other route to V1.")
  expect report.contains("T0: When it was last ready, towers with no alternative route were going")
  expect report.contains("T3: It has no alternative route")
  expect report.contains("When it was last ready, T2 was out.")

  campaign = sunny_week(network_of(4, [0, 1, 2, 3], [], [[0, 1], [2, 3]]))
  hear(edit campaign, noon, [25_000, 25_000, 25_600, 25_600])
  hear(edit campaign, noon + 15, [25_000, 25_000, 25_570, none])
  expect render(campaign).contains("V1 came to depend on it when another tower went silent.")
  expect render(campaign).contains(
    "T3: When it was last ready, V1 couldn't have done without it and the towers then out or silent,"
      + " such as T2."
  )
}

test "the towers that weren't chosen come last, on one line, and aren't skipped by an interruption" {
  network = network_of(5, [0, 1, 2, 3, 4], [], [[1, 3]])
  var campaign = sunny_week(network, Set.of([3, 1]))
  hear(edit campaign, noon, [25_600; 5])
  hear(edit campaign, noon + 15, [25_600, 25_570, 25_600, 25_600, 25_600])
  _ = campaign.interrupt(noon + 20)
  expect render(campaign) == """
    Battery endurance, weakest first
    #  Tower  Hours      Range  Of rating  Trial  Started                   Measured
    1  T1      23.3  17.5-35.0        49%  full   2027-05-10 12:00  0h15m to 25.57 V

    Shortened
      T1: Ended early, with 0h15m measured: the command was interrupted.

    Skipped
      T3: The command was interrupted before its turn.

    Not seen full again, so check these
      T1: No pause order lasts past 2027-05-10 12:30.

    Not chosen for this run
      T0, T2, T4.

    """
}

table Cause    | ending: Ending  | words: Str {
  floor        | :reached_floor  | "the voltage came down to the safe floor"
  hour         | :time_up        | "its hour was up"
  contact      | :lost_contact   | "contact was lost"
  sun          | :too_little_sun | "the sunshine in the forecast couldn't have made up for any more"
  night        | :night_ahead    | "the battery needed the rest of its charge to last until the sun returned"
  village      | :needed_by(0)   | "V0 came to depend on it when another tower went silent"
  interruption | :interrupted    | "the command was interrupted"
}

test "every ending but the planned one is explained" {
  (kind, cause) = (each(trial.Kind.all), each(Cause.all))
  campaign = sunny_week(network_of(1, [0], [], [[0]]))
  var tried = Trial(0, kind, noon, 25_600)
  tried.stop(cause.ending)
  is_planned = (kind, cause) is (:full, :floor) | (:short, :hour)
  expect remarks_on(campaign, tried).has("Ended early, with nothing measured: {cause.words}.")
    == not is_planned
}
