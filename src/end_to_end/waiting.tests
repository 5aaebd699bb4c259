// Why a tower waits for its trial, and what the report says if its turn never comes.
import server/scenarios
import ../main { Inputs, Silence, report_on }
import ./maps { MapFile, relay, uplink, village }

with scenarios

// Khopra needs a short trial, and the other two get full ones.
fn khopra_and_two(khopra_panel_watts: Int = 500) -> MapFile {
  MapFile {
    towers: [uplink("Khopra", panel_watts: khopra_panel_watts), uplink("Mohare"), uplink("Ramche")],
    villages: [village("Paudwar", ["Khopra"]), village("Nangi", ["Mohare", "Ramche"])],
  }
}

test "full trials don't hold back for a short one that the forecast rules out" {
  inputs = Inputs { map: khopra_and_two(khopra_panel_watts: 50), forecast: [100, 10, 10, 10] }
  expect report_on(inputs) == """
    Battery endurance, weakest first
    #  Tower   Hours      Range  Of rating  Trial  Started                   Measured
    1  Mohare   47.3  46.0-48.8        99%  full   2027-05-10 08:45  5h55m to 25.25 V

    Shortened
      Mohare: Ended early, with 5h55m measured: the sunshine in the forecast couldn't have made up for any more.

    Skipped
      Khopra: The forecast never had enough sun for its panel to make up for a trial that day.
      Ramche: When it was last ready, Nangi couldn't have done without it and the towers then out or silent, such as Mohare.

    Stopped answering, so check these
      Khopra: No answer for 39h35m in all, first at 2027-05-12 08:30. It was still silent at the end.
      Mohare: No answer for 7h30m in all, first at 2027-05-13 16:35. It was still silent at the end.
      Ramche: No answer for 7h30m in all, first at 2027-05-13 16:35. It was still silent at the end.

    """
}

test "full trials still hold back for a short one that has enough sun on a later day" {
  inputs = Inputs { map: khopra_and_two(khopra_panel_watts: 150), forecast: [50, 100, 50, 50] }
  expect report_on(inputs) == """
    Battery endurance, weakest first
    #  Tower   Hours      Range  Of rating  Trial  Started                    Measured
    1  Ramche   46.7  43.7-50.0        97%  full   2027-05-13 11:55   2h30m to 25.45 V
    2  Mohare   48.0  47.6-48.4       100%  full   2027-05-11 09:45  23h20m to 24.24 V

    Shortened
      Mohare: Ended early, with 23h20m measured: the sunshine in the forecast couldn't have made up for any more.
      Ramche: Ended early, with 2h30m measured: the sunshine in the forecast couldn't have made up for any more.

    Skipped
      Khopra: When enough sun for a trial was last forecast, its battery wasn't full, so check its panel.

    """
}

test "full trials hold back for a short one whose tower is silent until the sun has gone" {
  inputs = Inputs {
    map: khopra_and_two(),
    forecast: [100, 0],
    silences: [Silence { tower: "Khopra", time: "07:00", minutes: 600 }],
  }

  expect report_on(inputs) == """
    No battery's endurance could be estimated.

    Skipped
      Khopra: When enough sun for a trial was last forecast, it didn't answer.
      Mohare: When it was last ready, towers with no alternative route were going first.
      Ramche: When it was last ready, towers with no alternative route were going first.

    Stopped answering, so check these
      Khopra: No answer for 10h00m in all, first at 2027-05-10 07:00.

    """
}

test "while a village's towers are all silent, no full trial starts for the first 15 minutes" {
  map = MapFile {
    towers: [uplink("Mohare"), uplink("Ramche"), uplink("Dhampus"), uplink("Tadapani")],
    villages: [
      village("Nangi", ["Mohare", "Ramche"]),
      village("Ghandruk", ["Dhampus", "Tadapani"]),
    ],
  }

  silences = [
    Silence { tower: "Dhampus", time: "08:55", minutes: 60 },
    Silence { tower: "Tadapani", time: "08:55", minutes: 60 },
  ]
  inputs = Inputs { map, forecast: [90], silences }
  expect report_on(inputs) == """
    Battery endurance, weakest first
    #  Tower    Hours      Range  Of rating  Trial  Started                   Measured
    1  Mohare    48.1  46.6-49.7       100%  full   2027-05-10 09:05  5h30m to 25.28 V
    2  Dhampus   48.3  46.6-50.2       101%  full   2027-05-10 09:55  4h50m to 25.32 V

    Shortened
      Mohare: Ended early, with 5h30m measured: the sunshine in the forecast couldn't have made up for any more.
      Dhampus: Ended early, with 4h50m measured: the sunshine in the forecast couldn't have made up for any more.

    Skipped
      Ramche: When it was last ready, Nangi couldn't have done without it and the towers then out or silent, such as Mohare.
      Tadapani: When it was last ready, Ghandruk couldn't have done without it and the towers then out or silent, such as Dhampus.

    Stopped answering, so check these
      Dhampus: No answer for 1h00m in all, first at 2027-05-10 08:55.
      Tadapani: No answer for 1h00m in all, first at 2027-05-10 08:55.

    """
}

test "a short trial waits for a tower that was lost just after its first order" {
  map = MapFile {
    towers: [uplink("Khopra"), uplink("Chhomrong")],
    villages: [village("Paudwar", ["Khopra"]), village("Sinuwa", ["Chhomrong"])],
  }

  inputs = Inputs {
    map,
    forecast: [90; 2],
    silences: [Silence { tower: "Khopra", time: "08:56", minutes: 5000 }],
  }

  expect report_on(inputs, "--quiet") == """
    No battery's endurance could be estimated.

    Shortened
      Khopra: Short trial only, as there's no other route to Paudwar. Ended early, with nothing measured: contact was lost. It isn't ranked, since no clear fall in voltage was measured.

    Skipped
      Chhomrong: It has no alternative route, so it has to be tested alone. When it was last ready, Khopra was out.

    Not seen full again, so check these
      Khopra: No pause order lasts past 2027-05-10 09:10.

    Stopped answering, so check these
      Khopra: No answer for 39h05m in all, first at 2027-05-10 09:00. For 39h05m of that, it was being tested or recharged. It was still silent at the end.

    """
}

// test/waiting.py times this network at its full size.
test "a tower that's lost in its short trial holds up all the others" {
  map = MapFile {
    towers: [uplink("T0"), relay("T1"), relay("T2"), relay("T3"), relay("T4"), relay("T5")],
    links: [
      ("T1", "T0"),
      ("T2", "T1"),
      ("T2", "T0"),
      ("T3", "T2"),
      ("T3", "T1"),
      ("T3", "T0"),
      ("T4", "T3"),
      ("T4", "T2"),
      ("T4", "T1"),
      ("T5", "T4"),
      ("T5", "T3"),
      ("T5", "T2"),
    ],
    villages: [village("V0", ["T0"]), village("V2", ["T2", "T3"]), village("V4", ["T4", "T5"])],
  }

  inputs = Inputs {
    map,
    first_day: "2027-05-01",
    forecast: [90; 30],
    silences: [Silence { tower: "T0", date: "2027-05-01", time: "09:30", minutes: 50_000 }],
  }

  expect report_on(inputs) == """
    Battery endurance, weakest first
    #  Tower  Hours      Range  Of rating  Trial  Started                   Measured
    1  T0      46.7  35.0-70.0        97%  short  2027-05-01 08:55  0h30m to 25.57 V

    Shortened
      T0: Short trial only, as there's no other route to V0, V2, V4. Ended early, with 0h30m measured: contact was lost.

    Skipped
      T1: When it was last ready, V0 couldn't have done without it and the towers then out or silent, such as T0.
      T2: When it was last ready, V0 couldn't have done without it and the towers then out or silent, such as T0.
      T3: When it was last ready, V0 couldn't have done without it and the towers then out or silent, such as T0.
      T4: When it was last ready, V0 couldn't have done without it and the towers then out or silent, such as T0.
      T5: When it was last ready, V0 couldn't have done without it and the towers then out or silent, such as T0.

    Not seen full again, so check these
      T0: No pause order lasts past 2027-05-01 09:40.

    Stopped answering, so check these
      T0: No answer for 710h35m in all, first at 2027-05-01 09:30. For 710h35m of that, it was being tested or recharged. It was still silent at the end.

    """
}
