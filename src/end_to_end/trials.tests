// How long trials go on, and how the report ranks and explains them.
import server/scenarios { CommandResult }
import ../main { Inputs, report_on, run_on }
import ./maps { MapFile, one_tower, serving, two_towers, uplink, village }

with scenarios

test "on bright days, full trials end on their first afternoon" {
  inputs = Inputs { map: two_towers(), forecast: [90; 6], health: [("Mohare", 45), ("Ramche", 70)] }
  expect report_on(inputs) == """
    Battery endurance, weakest first
    #  Tower   Hours      Range  Of rating  Trial  Started                   Measured
    1  Mohare   21.7  21.4-22.1        45%  full   2027-05-10 08:55  5h40m to 24.87 V
    2  Ramche   33.5  32.8-34.3        70%  full   2027-05-11 09:55  5h45m to 25.12 V

    Shortened
      Mohare: Ended early, with 5h40m measured: the battery needed the rest of its charge to last until the sun returned.
      Ramche: Ended early, with 5h45m measured: the battery needed the rest of its charge to last until the sun returned.

    """
}

test "a weak battery reaches its floor by day, while a strong one is tested into the night" {
  inputs = Inputs {
    map: two_towers(),
    forecast: [100; 6],
    health: [("Mohare", 100), ("Ramche", 10)],
  }

  expect report_on(inputs) == """
    Battery endurance, weakest first
    #  Tower   Hours      Range  Of rating  Trial  Started                    Measured
    1  Ramche    4.8    4.7-4.9        10%  full   2027-05-10 08:30   2h10m to 24.34 V
    2  Mohare   47.7  46.9-48.4        99%  full   2027-05-10 11:00  11h55m to 24.90 V

    Shortened
      Mohare: Ended early, with 11h55m measured: Nangi came to depend on it when another tower went silent.

    Stopped answering, so check these
      Ramche: No answer for 10h30m in all, first at 2027-05-10 04:50.

    """
}

test "a strong battery is tested through one night, and stopped before a second" {
  map = serving("Nangi", [uplink("Mohare"), uplink("Ramche", battery_wh: 3000)])
  inputs = Inputs { map, forecast: [100; 7], health: [("Mohare", 125)] }
  expect report_on(inputs) == """
    Battery endurance, weakest first
    #  Tower   Hours      Range  Of rating  Trial  Started                    Measured
    1  Ramche   59.8  59.3-60.3       100%  full   2027-05-12 11:05  26h55m to 24.34 V
    2  Mohare   60.0  59.5-60.5       125%  full   2027-05-10 08:45  28h55m to 24.25 V

    Shortened
      Mohare: Ended early, with 28h55m measured: the battery needed the rest of its charge to last until the sun returned.
      Ramche: Ended early, with 26h55m measured: the battery needed the rest of its charge to last until the sun returned.

    """
}

test "a dull day in the forecast keeps a trial from running into the night before it" {
  inputs = Inputs {
    map: two_towers(),
    forecast: [90, 20, 90, 90, 90, 90],
    health: [("Mohare", 100), ("Ramche", 80)],
  }

  expect report_on(inputs) == """
    Battery endurance, weakest first
    #  Tower   Hours      Range  Of rating  Trial  Started                   Measured
    1  Ramche   37.9  37.0-38.8        79%  full   2027-05-12 11:05  6h05m to 25.15 V
    2  Mohare   48.1  46.6-49.6       100%  full   2027-05-10 08:55  5h40m to 25.27 V

    Shortened
      Mohare: Ended early, with 5h40m measured: the battery needed the rest of its charge to last until the sun returned.
      Ramche: Ended early, with 6h05m measured: the battery needed the rest of its charge to last until the sun returned.

    """
}

test "a storm that wasn't forecast finds the tested battery full" {
  inputs = Inputs {
    map: two_towers(),
    forecast: [90; 6],
    real_sun: [90, 15],
    health: [("Mohare", 70), ("Ramche", 45)],
  }

  expect report_on(inputs) == """
    Battery endurance, weakest first
    #  Tower   Hours      Range  Of rating  Trial  Started                   Measured
    1  Ramche   21.7  21.2-22.3        45%  full   2027-05-12 11:50  3h20m to 25.17 V
    2  Mohare   33.7  33.0-34.4        70%  full   2027-05-10 08:55  6h30m to 25.06 V

    Shortened
      Mohare: Ended early, with 6h30m measured: the battery needed the rest of its charge to last until the sun returned.
      Ramche: Ended early, with 3h20m measured: the battery needed the rest of its charge to last until the sun returned.

    Stopped answering, so check these
      Ramche: No answer for 4h10m in all, first at 2027-05-12 02:55.

    """
}

test "a short trial runs its hour, and a battery that's too weak to pause is skipped" {
  map = MapFile {
    towers: [
      uplink("Khopra", battery_wh: 1800, load_watts: 35, panel_watts: 350),
      uplink("Beni", battery_wh: 400),
    ],
    villages: [village("Paudwar", ["Khopra"]), village("Nangi", ["Beni"])],
  }

  inputs = Inputs { map, forecast: [90; 2], health: [("Khopra", 54), ("Beni", 1)] }
  expect report_on(inputs) == """
    Battery endurance, weakest first
    #  Tower   Hours      Range  Of rating  Trial  Started                   Measured
    1  Khopra   28.0  25.4-31.2        54%  short  2027-05-10 08:55  1h00m to 25.50 V

    Shortened
      Khopra: Short trial only, as there's no other route to Paudwar.

    Skipped
      Beni: When enough sun for a trial was last forecast, it hadn't yet answered after an hour of darkness. Its battery may be too weak to pause, so check it.

    Stopped answering, so check these
      Beni: No answer for 26h30m in all, first at 2027-05-10 00:05. It was still silent at the end.

    """
}

test "a battery that can't last an hour isn't paused, and the report says so" {
  report = """
    No battery's endurance could be estimated.

    Skipped
      Mohare: When enough sun for a trial was last forecast, it hadn't yet answered after an hour of darkness. Its battery may be too weak to pause, so check it.

    Stopped answering, so check these
      Mohare: No answer for 12h10m in all, first at 2027-05-10 00:30. It was still silent at the end.

    """
  expect run_on(Inputs { map: one_tower(), forecast: [100], health: [("Mohare", 1)] })
    == CommandResult { stdout: report }
}

test "a failing battery ends its short trial before the next order could pass the floor" {
  inputs = Inputs {
    map: serving("Paudwar", [uplink("Khopra")]),
    forecast: [100],
    health: [("Khopra", 5)],
  }

  expect report_on(inputs) == """
    Battery endurance, weakest first
    #  Tower   Hours    Range  Of rating  Trial  Started                   Measured
    1  Khopra    2.4  2.3-2.5         5%  short  2027-05-10 08:00  0h30m to 25.02 V

    Shortened
      Khopra: Short trial only, as there's no other route to Paudwar. Ended early, with 0h30m measured: the voltage came down to the safe floor.

    Stopped answering, so check these
      Khopra: No answer for 4h40m in all, first at 2027-05-10 02:25.

    """
}
