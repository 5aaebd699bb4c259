// Testing just the towers that `--only` names.
import server/scenarios { run_command }
import ../main { Inputs, refused, report_on, run_on, with_inputs }
import ./maps { MapFile, one_tower, relay, serving, two_towers, uplink, village }

with scenarios

// Only Khopra has no alternative route.
fn five_towers(khopra_panel_watts: Int = 350) -> MapFile {
  MapFile {
    towers: [
      uplink("Beni", battery_wh: 3600, load_watts: 80, panel_watts: 800),
      uplink("Mohare"),
      relay("Poon Hill"),
      relay("Ramche"),
      relay("Khopra", battery_wh: 1800, load_watts: 35, panel_watts: khopra_panel_watts),
    ],
    links: [
      ("Beni", "Poon Hill"),
      ("Mohare", "Poon Hill"),
      ("Beni", "Ramche"),
      ("Mohare", "Ramche"),
      ("Poon Hill", "Khopra"),
      ("Ramche", "Khopra"),
    ],
    villages: [village("Nangi", ["Poon Hill", "Ramche"]), village("Paudwar", ["Khopra"])],
  }
}

const five_worn: List<(Text, Int)> = [
  ("Beni", 88),
  ("Mohare", 70),
  ("Poon Hill", 83),
  ("Ramche", 45),
  ("Khopra", 54),
]

test "a name that isn't exactly a tower's is refused, before any trial" {
  with_inputs(Inputs { map: one_tower(), forecast: [100] }, () => {
    name = each("Beni", "mohare", "Moh", "Nangi")
    expect run_command("map forecast --only Mohare --only {name} --only Ramche")
      == refused("--only: the map has no tower named {name}")
    expect run_command("map forecast --only").exit_code == 2
  })
}

test "a chosen name in the wrong case is refused" {
  inputs = Inputs { map: five_towers(), forecast: [90; 4], health: five_worn }
  expect run_on(inputs, "--only Beni --only khopra")
    == refused("--only: the map has no tower named khopra")
}

test "a tower can be chosen whatever its name has in it" {
  name = each("मोहरे", "Mohare, upper", " Mohare", "-Mohare")
  map = serving("Nangi", [uplink(name), uplink("Ramche")])
  run = run_on(Inputs { map, forecast: [100] }, "'--only={name}'")
  expect run.stderr.contains("  {name}: full trial started\n")
  expect run.stdout.ends_with("\nNot chosen for this run\n  Ramche.\n")
}

test "the order of the chosen names doesn't matter, and nor does a repeat" {
  with_inputs(Inputs { map: two_towers(), forecast: [100] }, () => {
    names = each("Ramche --only Mohare", "Ramche --only Mohare --only Ramche")
    expect run_command("map forecast --only {names}") == run_command("map forecast")
  })
}

test "the run ends once the chosen towers are full again" {
  map = MapFile { ..two_towers(), villages: [village("Nangi", ["Mohare"])] }
  with_inputs(Inputs { map, forecast: [100] }, () => {
    start = Clock.monotonic()
    run = run_command("map forecast --only Mohare --speed 3600")
    expect run.stderr.ends_with("2027-05-10 09:55  Mohare: full again\n")
    expect 9s < Clock.monotonic() - start < 10s
  })
}

test "a chosen tower doesn't wait for one that comes before it in the map" {
  inputs = Inputs { map: two_towers(), forecast: [90; 4], health: [("Mohare", 70), ("Ramche", 45)] }
  expect report_on(inputs, "--only Ramche") == """
    Battery endurance, weakest first
    #  Tower   Hours      Range  Of rating  Trial  Started                   Measured
    1  Ramche   21.7  21.4-22.1        45%  full   2027-05-10 08:55  5h40m to 24.87 V

    Shortened
      Ramche: Ended early, with 5h40m measured: the battery needed the rest of its charge to last until the sun returned.

    Not chosen for this run
      Mohare.

    """
}

test "two chosen towers that back each other up take turns, in the map's order" {
  map = MapFile {
    towers: [uplink("Mohare"), uplink("Ramche"), uplink("Khopra")],
    villages: [village("Nangi", ["Mohare", "Ramche"]), village("Paudwar", ["Khopra"])],
  }

  inputs = Inputs { map, forecast: [90; 4], health: [("Mohare", 70), ("Ramche", 45)] }
  expect report_on(inputs, "--only Ramche --only Mohare") == """
    Battery endurance, weakest first
    #  Tower   Hours      Range  Of rating  Trial  Started                   Measured
    1  Ramche   21.8  21.4-22.2        45%  full   2027-05-11 10:10  4h40m to 25.00 V
    2  Mohare   33.7  33.0-34.4        70%  full   2027-05-10 08:55  6h30m to 25.06 V

    Shortened
      Mohare: Ended early, with 6h30m measured: the battery needed the rest of its charge to last until the sun returned.
      Ramche: Ended early, with 4h40m measured: the battery needed the rest of its charge to last until the sun returned.

    Not chosen for this run
      Khopra.

    """
}

test "a chosen tower with no alternative route still gets the short trial" {
  inputs = Inputs { map: five_towers(), forecast: [90; 4], health: five_worn }
  expect report_on(inputs, "--only Khopra") == """
    Battery endurance, weakest first
    #  Tower   Hours      Range  Of rating  Trial  Started                   Measured
    1  Khopra   28.0  25.4-31.2        54%  short  2027-05-10 08:55  1h00m to 25.50 V

    Shortened
      Khopra: Short trial only, as there's no other route to Paudwar.

    Not chosen for this run
      Beni, Mohare, Poon Hill, Ramche.

    """
}

test "two chosen towers are tested together, and a repeated name counts once" {
  inputs = Inputs { map: five_towers(), forecast: [90; 4], health: five_worn }
  expect report_on(inputs, "--only 'Poon Hill' --only Beni --only 'Poon Hill'") == """
    Battery endurance, weakest first
    #  Tower      Hours      Range  Of rating  Trial  Started                   Measured
    1  Beni        39.6  38.8-40.4        88%  full   2027-05-10 08:55  7h30m to 25.07 V
    2  Poon Hill   39.6  38.8-40.4        83%  full   2027-05-10 08:55  7h30m to 25.07 V

    Shortened
      Beni: Ended early, with 7h30m measured: the battery needed the rest of its charge to last until the sun returned.
      Poon Hill: Ended early, with 7h30m measured: the battery needed the rest of its charge to last until the sun returned.

    Not chosen for this run
      Mohare, Ramche, Khopra.

    """
}

test "a chosen tower that's never ready is skipped, and holds up no full trial" {
  inputs = Inputs { map: five_towers(khopra_panel_watts: 40), forecast: [90; 4], health: five_worn }
  expect report_on(inputs, "--only Khopra --only Mohare") == """
    Battery endurance, weakest first
    #  Tower   Hours      Range  Of rating  Trial  Started                   Measured
    1  Mohare   33.7  33.0-34.4        70%  full   2027-05-10 08:55  6h30m to 25.06 V

    Shortened
      Mohare: Ended early, with 6h30m measured: the battery needed the rest of its charge to last until the sun returned.

    Skipped
      Khopra: The forecast never had enough sun for its panel to make up for a trial that day.

    Stopped answering, so check these
      Khopra: No answer for 46h20m in all, first at 2027-05-11 19:25. It was still silent at the end.

    Not chosen for this run
      Beni, Poon Hill, Ramche.

    """
}

test "no section names the other towers if every one was chosen" {
  map = MapFile {
    towers: [
      uplink("Ramche", load_watts: 40, panel_watts: 130),
      uplink("Khopra", battery_wh: 1800, load_watts: 35, panel_watts: 350),
    ],
    villages: [village("Nangi", ["Ramche"]), village("Paudwar", ["Khopra"])],
  }

  inputs = Inputs { map, forecast: [90; 4], health: [("Khopra", 54)] }
  expect report_on(inputs, "--only Khopra --only Ramche") == """
    Battery endurance, weakest first
    #  Tower   Hours      Range  Of rating  Trial  Started                   Measured
    1  Khopra   28.0  25.4-31.2        54%  short  2027-05-10 08:55  1h00m to 25.50 V
    2  Ramche   56.0  46.6-70.0        93%  short  2027-05-10 12:25  1h00m to 25.55 V

    Shortened
      Ramche: Short trial only, as there's no other route to Nangi.
      Khopra: Short trial only, as there's no other route to Paudwar.

    """
}

test "in the outlook, the towers that weren't chosen are not measured" {
  inputs = Inputs {
    map: five_towers(),
    forecast: [90; 4],
    health: five_worn,
    monsoon: [100, 0, 100],
  }

  expect report_on(inputs, "--only Khopra") == """
    Battery endurance, weakest first
    #  Tower   Hours      Range  Of rating  Trial  Started                   Measured
    1  Khopra   28.0  25.4-31.2        54%  short  2027-05-10 08:55  1h00m to 25.50 V

    Shortened
      Khopra: Short trial only, as there's no other route to Paudwar.

    Not chosen for this run
      Beni, Mohare, Poon Hill, Ramche.

    Monsoon outlook, 2027-07-01 to 2027-07-03

    Towers that may go dark
      Beni: not measured.
      Mohare: not measured.
      Poon Hill: not measured.
      Ramche: not measured.
      Khopra: 6-12 hours, from 2027-07-02 19:00 at the earliest.

    Villages that may be cut off
      Nangi: 0-72 hours, from 2027-07-01 00:00 at the earliest. At most 0 after replacement.
      Paudwar: 6-72 hours, from 2027-07-01 00:00 at the earliest. At most 0 after replacement.

    Batteries to replace
      Khopra: 54% of its rating. Needed by Paudwar.
      Beni: not measured, so test it first. Needed by Nangi, Paudwar.
      Poon Hill: not measured, so test it first. Needed by Nangi, Paudwar.

    """
}
