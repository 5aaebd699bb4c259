import ./forecast { Minute, hour }
import ./network { Network }
import ./samples { forecast_of, network_of }

const noon = 12 * hour

fn sunny_week(network: Network) -> Campaign { Campaign(network, forecast_of([100; 7])) }

fn hear(edit campaign: Campaign, now: Minute, voltages: [Millivolts?]) {
  for message in campaign.check(now, voltages) { campaign.confirm(message) }
}

test "the weakest battery comes first, and a range is rounded outward" {
  var campaign = sunny_week(network_of(3, [0, 1, 2], [], [[0, 1, 2]]))
  hear(edit campaign, noon, [25_600, 25_600, 25_600])
  hear(edit campaign, noon + 10, [25_570, 25_550, 25_600])
  hear(edit campaign, noon + 25, [none, none, none])
  hear(edit campaign, noon + 30, [25_600, 25_590, none])
  expect render(campaign) == """
    Battery endurance, weakest first
    #  Tower  Hours      Range  Of rating  Trial  Started                   Measured
    1  T1       9.3   7.7-11.7        19%  full   2027-05-10 12:00  0h10m to 25.55 V
    2  T0      15.6  11.6-23.4        32%  full   2027-05-10 12:00  0h10m to 25.57 V

    Shortened
      T0: Ended early, with 0h10m measured: contact was lost.
      T1: Ended early, with 0h10m measured: contact was lost.

    Skipped
      T2: When it was last ready, V0 couldn't have done without it and the towers then out or silent, such as T0.

    Not seen full again, so check these
      T1: No pause order lasts past 2027-05-10 12:25.

    """
}

test "towers that got no estimate are all explained" {
  var campaign = sunny_week(network_of(5, [0, 1, 2, 3, 4], [], [[0], [0], [1]]))
  hear(edit campaign, noon, [25_600, 25_600, none, 25_000, 25_000])
  hear(edit campaign, noon + 15, [none, none, none, none, none])
  hear(edit campaign, 17 * hour, [25_600, 25_000, none, 25_000, 25_600])
  expect render(campaign) == """
    No battery's endurance could be estimated.

    Shortened
      T0: Short trial only, as there's no other route to V0, V1. Ended early, with nothing measured: contact was lost. It isn't ranked, since no clear fall in voltage was measured.

    Skipped
      T1: It has no alternative route, so it has to be tested alone. When it was last ready, T0 was out.
      T2: It never answered.
      T3: Its battery was never seen full, so check its panel.
      T4: Whenever it was full, too little sun was forecast to make up for a trial that day.

    """
}
