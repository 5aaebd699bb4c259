// What a tower's silence does to the trials, and how the report lists it.
import server/scenarios
import ../main { Inputs, Silence, report_on }
import ./maps { serving, two_towers, uplink }

with scenarios

test "a trial whose tower goes silent for the night ends with its order" {
  inputs = Inputs {
    map: two_towers(),
    forecast: [90; 6],
    health: [("Mohare", 70), ("Ramche", 70)],
    silences: [Silence { tower: "Mohare", time: "15:00", minutes: 900 }],
  }

  expect report_on(inputs) == """
    Battery endurance, weakest first
    #  Tower   Hours      Range  Of rating  Trial  Started                   Measured
    1  Mohare   33.6  32.9-34.3        70%  full   2027-05-10 08:55  6h00m to 25.10 V
    2  Ramche   33.8  33.0-34.5        70%  full   2027-05-11 10:00  5h40m to 25.13 V

    Shortened
      Mohare: Ended early, with 6h00m measured: contact was lost.
      Ramche: Ended early, with 5h40m measured: the battery needed the rest of its charge to last until the sun returned.

    Stopped answering, so check these
      Mohare: No answer for 15h00m in all, first at 2027-05-10 15:00. For 15h00m of that, it was being tested or recharged.

    """
}

test "the silence of a tower that isn't chosen still ends a trial" {
  inputs = Inputs {
    map: two_towers(),
    forecast: [90; 4],
    health: [("Mohare", 70), ("Ramche", 45)],
    silences: [Silence { tower: "Mohare", time: "12:00", minutes: 60 }],
  }

  expect report_on(inputs, "--only Ramche") == """
    Battery endurance, weakest first
    #  Tower   Hours      Range  Of rating  Trial  Started                   Measured
    1  Ramche   21.6  21.1-22.2        45%  full   2027-05-10 08:55  3h10m to 25.19 V

    Shortened
      Ramche: Ended early, with 3h10m measured: Nangi came to depend on it when another tower went silent.

    Stopped answering, so check these
      Mohare: No answer for 0h40m in all, first at 2027-05-10 12:00. It was still silent at the end.

    Not chosen for this run
      Mohare.

    """
}

test "a tower that a storm catches recharging is reported, with its time in the dark" {
  inputs = Inputs {
    map: two_towers(),
    forecast: [100; 4],
    real_sun: [100, 0, 10, 100],
    health: [("Ramche", 40)],
  }

  expect report_on(inputs) == """
    Battery endurance, weakest first
    #  Tower   Hours      Range  Of rating  Trial  Started                    Measured
    1  Ramche   19.2  18.5-19.9        40%  full   2027-05-13 13:50   1h55m to 25.32 V
    2  Mohare   47.8  47.5-48.2       100%  full   2027-05-10 08:45  23h45m to 24.21 V

    Shortened
      Ramche: Ended early, with 1h55m measured: the sunshine in the forecast couldn't have made up for any more.

    Stopped answering, so check these
      Mohare: No answer for 15h20m in all, first at 2027-05-12 15:45. For 15h20m of that, it was being tested or recharged.
      Ramche: No answer for 41h50m in all, first at 2027-05-11 13:15.

    """
}

test "three missed checks in all are reported, chosen or not, and two aren't" {
  map = serving("Nangi", [uplink("Beni"), uplink("Mohare"), uplink("Poon Hill"), uplink("Ramche")])
  silences = [
    Silence { tower: "Beni", time: "12:00", minutes: 50_000 },
    Silence { tower: "Mohare", time: "02:00", minutes: 10 },
    Silence { tower: "Poon Hill", time: "02:02", minutes: 5 },
    Silence { tower: "Poon Hill", time: "04:00", minutes: 10 },
    Silence { tower: "Ramche", time: "03:00", minutes: 20 },
    Silence { tower: "Ramche", time: "10:00", minutes: 5 },
  ]
  inputs = Inputs { map, forecast: [90; 4], health: [("Ramche", 45)], silences }
  expect report_on(inputs, "--only Ramche") == """
    Battery endurance, weakest first
    #  Tower   Hours      Range  Of rating  Trial  Started                   Measured
    1  Ramche   21.7  21.4-22.1        45%  full   2027-05-10 08:55  5h40m to 24.87 V

    Shortened
      Ramche: Ended early, with 5h40m measured: the battery needed the rest of its charge to last until the sun returned.

    Stopped answering, so check these
      Beni: No answer for 3h50m in all, first at 2027-05-10 12:00. It was still silent at the end.
      Poon Hill: No answer for 0h15m in all, first at 2027-05-10 02:05.
      Ramche: No answer for 0h25m in all, first at 2027-05-10 03:00. For 0h05m of that, it was being tested or recharged.

    Not chosen for this run
      Beni, Mohare, Poon Hill.

    """
}
