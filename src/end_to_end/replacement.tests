// Which batteries the outlook lists for replacement, and what it says of each.
import server/scenarios
import ../main { Inputs, report_on }
import ./maps { MapFile, relay, serving, two_towers, uplink, village }

with scenarios

test "one new battery is enough for a village with two towers" {
  inputs = Inputs {
    map: two_towers(),
    forecast: [90; 6],
    health: [("Mohare", 70), ("Ramche", 45)],
    monsoon: [100, 0, 100],
  }

  expect report_on(inputs) == """
    Battery endurance, weakest first
    #  Tower   Hours      Range  Of rating  Trial  Started                   Measured
    1  Ramche   21.8  21.4-22.2        45%  full   2027-05-11 10:10  4h40m to 25.00 V
    2  Mohare   33.7  33.0-34.4        70%  full   2027-05-10 08:55  6h30m to 25.06 V

    Shortened
      Mohare: Ended early, with 6h30m measured: the battery needed the rest of its charge to last until the sun returned.
      Ramche: Ended early, with 4h40m measured: the battery needed the rest of its charge to last until the sun returned.

    Monsoon outlook, 2027-07-01 to 2027-07-03

    Towers that may go dark
      Ramche: 15-16 hours, from 2027-07-02 15:00 at the earliest.
      Mohare: 3-5 hours, from 2027-07-03 02:00 at the earliest.

    Villages that may be cut off
      Nangi: 3-5 hours, from 2027-07-03 02:00 at the earliest. At most 0 after replacement.

    Batteries to replace
      Ramche: 45% of its rating. Needed by Nangi.

    """
}

test "a village can still be cut off after replacement" {
  inputs = Inputs {
    map: two_towers(),
    forecast: [90; 6],
    health: [("Mohare", 79), ("Ramche", 70)],
    monsoon: [50, 0, 15, 80],
  }

  expect report_on(inputs) == """
    Battery endurance, weakest first
    #  Tower   Hours      Range  Of rating  Trial  Started                   Measured
    1  Ramche   33.6  32.8-34.5        70%  full   2027-05-11 10:40  5h10m to 25.17 V
    2  Mohare   37.9  37.1-38.6        79%  full   2027-05-10 08:55  7h10m to 25.07 V

    Shortened
      Mohare: Ended early, with 7h10m measured: the battery needed the rest of its charge to last until the sun returned.
      Ramche: Ended early, with 5h10m measured: the battery needed the rest of its charge to last until the sun returned.

    Monsoon outlook, 2027-07-01 to 2027-07-04

    Towers that may go dark
      Ramche: 19-23 hours, from 2027-07-03 02:00 at the earliest.
      Mohare: 12-19 hours, from 2027-07-03 06:00 at the earliest.

    Villages that may be cut off
      Nangi: 12-19 hours, from 2027-07-03 06:00 at the earliest. At most 5 after replacement.

    Batteries to replace
      Ramche: 70% of its rating. Needed by Nangi.

    """
}

test "a relay's battery is needed by every village behind it" {
  map = MapFile {
    towers: [uplink("Beni"), relay("Mohare"), relay("Khopra"), relay("Ramche")],
    links: [("Beni", "Mohare"), ("Mohare", "Khopra"), ("Beni", "Ramche")],
    villages: [village("Nangi", ["Mohare", "Ramche"]), village("Paudwar", ["Khopra"])],
  }

  inputs = Inputs {
    map,
    forecast: [90; 6],
    health: [("Beni", 100), ("Mohare", 60), ("Khopra", 50), ("Ramche", 30)],
    monsoon: [60, 0, 70, 70],
  }

  expect report_on(inputs) == """
    Battery endurance, weakest first
    #  Tower   Hours      Range  Of rating  Trial  Started                   Measured
    1  Ramche   14.3  14.0-14.6        30%  full   2027-05-10 12:25  2h55m to 25.03 V
    2  Khopra   23.3  21.5-25.5        49%  short  2027-05-10 11:15  1h00m to 25.48 V
    3  Mohare   28.0  25.4-31.2        58%  short  2027-05-10 10:05  1h00m to 25.50 V
    4  Beni     46.7  40.0-56.0        97%  short  2027-05-10 08:55  1h00m to 25.54 V

    Shortened
      Beni: Short trial only, as there's no other route to Nangi, Paudwar.
      Mohare: Short trial only, as there's no other route to Paudwar.
      Khopra: Short trial only, as there's no other route to Paudwar.
      Ramche: Ended early, with 2h55m measured: the battery needed the rest of its charge to last until the sun returned.

    Monsoon outlook, 2027-07-01 to 2027-07-04

    Towers that may go dark
      Ramche: 23-24 hours, from 2027-07-02 07:00 at the earliest.
      Khopra: 12-17 hours, from 2027-07-02 14:00 at the earliest.
      Mohare: 7-13 hours, from 2027-07-02 18:00 at the earliest.

    Villages that may be cut off
      Paudwar: 12-17 hours, from 2027-07-02 14:00 at the earliest. At most 0 after replacement.
      Nangi: 7-13 hours, from 2027-07-02 18:00 at the earliest. At most 0 after replacement.

    Batteries to replace
      Khopra: 49% of its rating. Needed by Paudwar.
      Mohare: 58% of its rating. Needed by Nangi, Paudwar.

    """
}

test "of the towers that weren't measured, only one that's needed is listed" {
  map = MapFile {
    towers: [uplink("Beni"), relay("Khopra", panel_watts: 70), relay("Ramche", panel_watts: 70)],
    links: [("Beni", "Khopra"), ("Beni", "Ramche")],
    villages: [village("Nangi", ["Ramche", "Beni"]), village("Paudwar", ["Khopra"])],
  }

  inputs = Inputs { map, forecast: [90; 6], health: [("Beni", 95)], monsoon: [80, 70, 80] }
  expect report_on(inputs) == """
    Battery endurance, weakest first
    #  Tower  Hours      Range  Of rating  Trial  Started                   Measured
    1  Beni    46.7  40.0-56.0        97%  short  2027-05-10 08:55  1h00m to 25.54 V

    Shortened
      Beni: Short trial only, as there's no other route to Nangi, Paudwar.

    Skipped
      Khopra: The forecast never had enough sun for its panel to make up for a trial that day.
      Ramche: The forecast never had enough sun for its panel to make up for a trial that day.

    Stopped answering, so check these
      Khopra: No answer for 43h05m in all, first at 2027-05-13 04:45. It was still silent at the end.
      Ramche: No answer for 43h05m in all, first at 2027-05-13 04:45. It was still silent at the end.

    Monsoon outlook, 2027-07-01 to 2027-07-03

    Towers that may go dark
      Khopra: not measured.
      Ramche: not measured.

    Villages that may be cut off
      Paudwar: 0-72 hours, from 2027-07-01 00:00 at the earliest. At most 5 after replacement.

    Batteries to replace
      Khopra: not measured, so test it first. Needed by Paudwar.

    """
}

test "a battery whose range straddles 80% of its rating may be worn" {
  map = MapFile {
    towers: [uplink("Mohare"), uplink("Ramche"), uplink("Dhampus"), uplink("Tadapani")],
    villages: [
      village("Nangi", ["Mohare", "Ramche"]),
      village("Ghandruk", ["Dhampus", "Tadapani"]),
    ],
  }

  inputs = Inputs {
    map,
    forecast: [90; 6],
    health: [("Mohare", 80), ("Ramche", 81), ("Dhampus", 79), ("Tadapani", 80)],
    monsoon: [60, 0, 0, 60],
    monsoon_first_day: "2027-07-30",
  }

  expect report_on(inputs) == """
    Battery endurance, weakest first
    #  Tower     Hours      Range  Of rating  Trial  Started                   Measured
    1  Dhampus    37.9  37.1-38.6        79%  full   2027-05-10 08:55  7h10m to 25.07 V
    2  Mohare     38.3  37.5-39.1        80%  full   2027-05-10 08:55  7h15m to 25.07 V
    3  Tadapani   38.4  37.5-39.3        80%  full   2027-05-11 10:40  6h10m to 25.15 V
    4  Ramche     38.6  37.7-39.5        80%  full   2027-05-11 10:40  6h20m to 25.14 V

    Shortened
      Mohare: Ended early, with 7h15m measured: the battery needed the rest of its charge to last until the sun returned.
      Ramche: Ended early, with 6h20m measured: the battery needed the rest of its charge to last until the sun returned.
      Dhampus: Ended early, with 7h10m measured: the battery needed the rest of its charge to last until the sun returned.
      Tadapani: Ended early, with 6h10m measured: the battery needed the rest of its charge to last until the sun returned.

    Monsoon outlook, 2027-07-30 to 2027-08-02

    Towers that may go dark
      Mohare: 23-25 hours, from 2027-08-01 06:00 at the earliest.
      Dhampus: 23-25 hours, from 2027-08-01 06:00 at the earliest.
      Tadapani: 23-25 hours, from 2027-08-01 06:00 at the earliest.
      Ramche: 22-24 hours, from 2027-08-01 07:00 at the earliest.

    Villages that may be cut off
      Ghandruk: 23-25 hours, from 2027-08-01 06:00 at the earliest. At most 14 after replacement.
      Nangi: 22-24 hours, from 2027-08-01 07:00 at the earliest. At most 14 after replacement.

    Batteries to replace
      Dhampus: may be worn, at 77-81% of its rating. Needed by Ghandruk.
      Mohare: may be worn, at 78-82% of its rating. Needed by Nangi.

    """
}

test "a new battery that a short trial underrates isn't called worn" {
  inputs = Inputs {
    map: serving("Paudwar", [uplink("Khopra", battery_wh: 4800, load_watts: 20, panel_watts: 300)]),
    forecast: [95, 90, 85, 30, 20, 80, 90, 90, 85, 80, 75, 70, 50, 30],
    monsoon: [50, 0, 0, 0, 0, 50],
  }

  expect report_on(inputs) == """
    Battery endurance, weakest first
    #  Tower   Hours       Range  Of rating  Trial  Started                   Measured
    1  Khopra  140.0  93.3-280.0        58%  short  2027-05-10 08:10  1h00m to 25.58 V

    Shortened
      Khopra: Short trial only, as there's no other route to Paudwar.

    Monsoon outlook, 2027-07-01 to 2027-07-06

    Towers that may go dark
      Khopra: 0-17 hours, from 2027-07-05 14:00 at the earliest.

    Villages that may be cut off
      Paudwar: 0-17 hours, from 2027-07-05 14:00 at the earliest. At most 0 after replacement.

    Batteries to replace
      Khopra: may be worn, at 38-117% of its rating. Needed by Paudwar.

    """
}

test "a worn battery that's shown as 80% isn't passed over" {
  inputs = Inputs {
    map: serving("Paudwar", [uplink("Khopra", battery_wh: 3500)]),
    forecast: [100; 2],
    health: [("Khopra", 73)],
    monsoon: [50, 0, 0, 50],
  }

  expect report_on(inputs) == """
    Battery endurance, weakest first
    #  Tower   Hours      Range  Of rating  Trial  Started                   Measured
    1  Khopra   56.0  46.6-70.0        80%  short  2027-05-10 08:45  1h00m to 25.55 V

    Shortened
      Khopra: Short trial only, as there's no other route to Paudwar.

    Monsoon outlook, 2027-07-01 to 2027-07-04

    Towers that may go dark
      Khopra: 0-16 hours, from 2027-07-03 15:00 at the earliest.

    Villages that may be cut off
      Paudwar: 0-16 hours, from 2027-07-03 15:00 at the earliest. At most 0 after replacement.

    Batteries to replace
      Khopra: may be worn, at 66-100% of its rating. Needed by Paudwar.

    """
}

test "a worn battery is listed before one that may be worn, even if it lasts longer" {
  map = MapFile {
    towers: [uplink("Mohare"), uplink("Ramche", battery_wh: 4800), uplink("Khopra")],
    villages: [village("Nangi", ["Mohare", "Ramche"]), village("Paudwar", ["Khopra"])],
  }

  inputs = Inputs {
    map,
    forecast: [90; 8],
    health: [("Mohare", 79), ("Ramche", 45), ("Khopra", 78)],
    monsoon: [50, 0, 0, 50],
  }

  expect report_on(inputs) == """
    Battery endurance, weakest first
    #  Tower   Hours      Range  Of rating  Trial  Started                    Measured
    1  Mohare   37.7  36.9-38.6        79%  full   2027-05-10 10:05   6h20m to 25.13 V
    2  Khopra   40.0  35.0-46.7        83%  short  2027-05-10 08:55   1h00m to 25.53 V
    3  Ramche   43.1  42.8-43.5        45%  full   2027-05-11 10:40  21h15m to 24.22 V

    Shortened
      Mohare: Ended early, with 6h20m measured: the battery needed the rest of its charge to last until the sun returned.
      Khopra: Short trial only, as there's no other route to Paudwar.

    Monsoon outlook, 2027-07-01 to 2027-07-04

    Towers that may go dark
      Khopra: 15-27 hours, from 2027-07-03 04:00 at the earliest.
      Mohare: 23-25 hours, from 2027-07-03 06:00 at the earliest.
      Ramche: 19-19 hours, from 2027-07-03 12:00 at the earliest.

    Villages that may be cut off
      Paudwar: 15-27 hours, from 2027-07-03 04:00 at the earliest. At most 14 after replacement.
      Nangi: 19-19 hours, from 2027-07-03 12:00 at the earliest. At most 0 after replacement.

    Batteries to replace
      Ramche: 45% of its rating. Needed by Nangi.
      Khopra: may be worn, at 72-98% of its rating. Needed by Paudwar.

    """
}

test "a battery whose trial showed no clear fall is listed as not measured" {
  map = MapFile {
    towers: [uplink("Beni", battery_wh: 12_000, load_watts: 20, panel_watts: 400), relay("Khopra")],
    links: [("Beni", "Khopra")],
    villages: [village("Paudwar", ["Khopra"])],
  }

  inputs = Inputs { map, forecast: [90; 2], health: [("Khopra", 50)], monsoon: [60, 0, 70] }
  expect report_on(inputs) == """
    Battery endurance, weakest first
    #  Tower   Hours      Range  Of rating  Trial  Started                   Measured
    1  Khopra   23.3  21.5-25.5        49%  short  2027-05-10 08:55  1h00m to 25.48 V

    Shortened
      Beni: Short trial only, as there's no other route to Paudwar. It isn't ranked, since no clear fall in voltage was measured.
      Khopra: Short trial only, as there's no other route to Paudwar.

    Monsoon outlook, 2027-07-01 to 2027-07-03

    Towers that may go dark
      Beni: not measured.
      Khopra: 12-17 hours, from 2027-07-02 14:00 at the earliest.

    Villages that may be cut off
      Paudwar: 12-72 hours, from 2027-07-01 00:00 at the earliest. At most 0 after replacement.

    Batteries to replace
      Khopra: 49% of its rating. Needed by Paudwar.
      Beni: not measured, so test it first. Needed by Paudwar.

    """
}
