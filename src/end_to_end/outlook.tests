// The outlook's place in the report. replacement.tests has its hours and its list of batteries.
import server/scenarios { CommandResult, run_command }
import ../main { Inputs, report_on, with_inputs }
import ./maps { one_tower, two_towers }

with scenarios

test "the outlook comes last, and changes no trial and nothing above it" {
  inputs = Inputs {
    map: one_tower(),
    forecast: [100],
    monsoon: [0, 0],
    monsoon_first_day: "2026-12-31",
  }

  with_inputs(inputs, () => {
    plain = run_command("map forecast")
    outlook = """

      Monsoon outlook, 2026-12-31 to 2027-01-01

      Towers that may go dark
        Mohare: 0-9 hours, from 2027-01-01 15:00 at the earliest.

      Villages that may be cut off
        Nangi: 0-9 hours, from 2027-01-01 15:00 at the earliest. At most 9 after replacement.

      """
    expect run_command("map forecast --monsoon monsoon")
      == CommandResult { ..plain, stdout: plain.stdout + outlook }
  })
}

test "a bright monsoon, dated before the trials, cuts nobody off" {
  inputs = Inputs {
    map: two_towers(),
    forecast: [90; 6],
    health: [("Mohare", 70), ("Ramche", 45)],
    monsoon: [90],
    monsoon_first_day: "2026-12-31",
  }

  expect report_on(inputs) == """
    Battery endurance, weakest first
    #  Tower   Hours      Range  Of rating  Trial  Started                   Measured
    1  Ramche   21.8  21.4-22.2        45%  full   2027-05-11 10:10  4h40m to 25.00 V
    2  Mohare   33.7  33.0-34.4        70%  full   2027-05-10 08:55  6h30m to 25.06 V

    Shortened
      Mohare: Ended early, with 6h30m measured: the battery needed the rest of its charge to last until the sun returned.
      Ramche: Ended early, with 4h40m measured: the battery needed the rest of its charge to last until the sun returned.

    Monsoon outlook, 2026-12-31 to 2026-12-31
      No village would be cut off.

    """
}
