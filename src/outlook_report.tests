import ./samples { forecast_of, hear, network_of, noon, sunny_week }

// T0 is tested, and T1 isn't.
test "the outlook says that no village would be cut off, even if a tower may go dark" {
  var campaign = sunny_week(network_of(2, [0, 1], [], [[0, 1]]))
  hear(edit campaign, noon, [25_600, 25_600])
  hear(edit campaign, noon + 15, [25_570, 25_600])
  monsoon = forecast_of([90])
  expect render(campaign.roster.network, monsoon, Outlook.after(campaign, monsoon)) == """

    Monsoon outlook, 2027-05-10 to 2027-05-10
      No village would be cut off.

    Towers that may go dark
      T1: not measured.

    """
}
