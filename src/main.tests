// Runs the real main on a simulated machine, for the tests in end_to_end/, which has a file for
// each subject.
import json { Json }
import server/scenarios { CommandResult, run_command, write_file }
import ./end_to_end/maps { MapFile }

// What a run's files say. The lists of numbers are each day's sunshine.
pub data Inputs {
  map: MapFile,
  forecast: List<Int>,
  first_day: Text = "2027-05-10",
  health: List<(Text, Int)> = [],
  silences: List<Silence> = [],
  real_sun: List<Int> = [],
  monsoon: List<Int> = [],  // If it's empty, no outlook is asked for.
  monsoon_first_day: Text = "2027-07-01",
}

pub data Silence { tower: Text, date: Text = "2027-05-10", time: Text, minutes: Int }

data ForecastFile { first_day: Text, sun_percent: List<Int> }

data ConditionsFile {
  health_percent: Map<Text, Int>,
  silences: List<Silence>,
  sun_percent: List<Int>,
}

ForecastFile is Json
ConditionsFile is Json

pub fn with_files(files: [(Str, [u8])], scene: fn()) {
  scenarios.run(main, autostart: false, files: files, scene)
}

// Plays the scene on a machine that has the files "map", "forecast", "conditions" and "monsoon".
pub fn with_inputs(inputs: Inputs, scene: fn()) {
  map = json.encode(inputs.map)
  forecast = json.encode(ForecastFile { first_day: inputs.first_day, sun_percent: inputs.forecast })
  conditions = json.encode(ConditionsFile {
    health_percent: Map.of_pairs(inputs.health),
    silences: inputs.silences,
    sun_percent: inputs.real_sun,
  })

  monsoon =
    json.encode(ForecastFile { first_day: inputs.monsoon_first_day, sun_percent: inputs.monsoon })
  with_files(
    [("map", map), ("forecast", forecast), ("conditions", conditions), ("monsoon", monsoon)],
    scene,
  )
}

// Runs the command on all of the inputs, with any further options.
pub fn run_on(inputs: Inputs, options: Str = "") -> CommandResult {
  monsoon = if inputs.monsoon.is_empty() { "" } else { "--monsoon monsoon" }
  var run = CommandResult {}
  with_inputs(inputs, () => {
    run = run_command("map forecast --conditions conditions {monsoon} {options}")
  })

  run
}

// Returns what a run prints, and expects it to succeed.
pub fn report_on(inputs: Inputs, options: Str = "") -> Text {
  run = run_on(inputs, options)
  expect run.exit_code == 0
  run.stdout
}

pub fn refused(message: Str) -> CommandResult {
  CommandResult { exit_code: 2, stderr: "battery-trials: {message}\n" }
}

const one_tower = """
  \{
    "towers": [
      \{"name": "Mohare", "uplink": true, "battery_wh": 2400, "load_watts": 50, "panel_watts": 500}
    ],
    "links": [],
    "villages": [\{"name": "Nangi", "towers": ["Mohare"]}]
  }
  """

const worn = """
  \{
    "health_percent": \{"Mohare": 50},
    "silences": [\{"tower": "Mohare", "date": "2027-05-10", "time": "09:00", "minutes": 30}],
    "sun_percent": [100]
  }
  """

fn with_tool(scene: fn()) {
  files: [(Str, [u8])] = [
    ("map", one_tower),
    ("forecast", `{"first_day": "2027-05-10", "sun_percent": [100]}`),
    ("worn", worn),
    ("monsoon", `{"first_day": "2026-12-31", "sun_percent": [0, 0]}`),
  ]
  scenarios.run(main, autostart: false, files: files, scene)
}

with scenarios

test "events go to standard error, and the report to standard output" {
  with_tool(() => {
    report = """
      Battery endurance, weakest first
      #  Tower   Hours      Range  Of rating  Trial  Started                   Measured
      1  Mohare   46.7  40.0-56.0        97%  short  2027-05-10 08:45  1h00m to 25.54 V

      Shortened
        Mohare: Short trial only, as there's no other route to Nangi.

      """
    log = """
      2027-05-10 08:45  Mohare: short trial started
      2027-05-10 09:45  Mohare: trial ended: its hour was up
      2027-05-10 09:55  Mohare: full again

      """
    expect run_command("map forecast") == CommandResult { stdout: report, stderr: log }
    expect run_command("map forecast --quiet") == CommandResult { stdout: report }
  })
}

test "the simulated conditions show up in the report" {
  with_tool(() => {
    run = run_command("map forecast --conditions worn")
    expect run.exit_code == 0 and run.stdout.contains("with 0h10m measured: contact was lost")
  })
}

test "a battery that can't last an hour isn't paused, and the report says so" {
  with_tool(() => {
    write_file("dead", `{"health_percent": {"Mohare": 1}}`)
    report = """
      No battery's endurance could be estimated.

      Skipped
        Mohare: When enough sun for a trial was last forecast, it hadn't yet answered after an hour of darkness. Its battery may be too weak to pause, so check it.

      Stopped answering, so check these
        Mohare: No answer for 12h10m in all, first at 2027-05-10 00:30. It was still silent at the end.

      """
    expect run_command("map forecast --conditions dead") == CommandResult { stdout: report }
  })
}

test "the speed changes how long a run takes, and nothing else" {
  with_tool(() => {
    expected = run_command("map forecast --conditions worn")
    start = Clock.monotonic()
    expect run_command("map forecast --conditions worn --speed 3600") == expected
    expect 9s < Clock.monotonic() - start < 10s  // The tower is full again at 09:30.
    expect run_command("map forecast --speed 0").exit_code == 2
  })
}

test "bad input is refused with the file's name, before any trial" {
  with_tool(() => {
    expect run_command("map").exit_code == 2
    expect run_command("map gone") == refused(`"gone": no such file or folder`)

    write_file("bad", one_tower.replace("true", "false"))
    expect run_command("bad forecast")
      == refused(`"bad": the village Nangi has no route to an uplink`)

    write_file("bad", `{"first_day": "2027-05-10", "sun_percent": [120]}`)
    expect run_command("map bad") == refused(`"bad": "sun_percent[0]": must be 0 to 100`)

    write_file("bad", worn.replace("Mohare", "Beni"))
    expect run_command("map forecast --conditions bad")
      == refused(`"bad": the map has no tower named Beni`)
  })
}

test "a report that nobody reads is said to be lost" {
  with_tool(() => {
    process = scenarios.start_command("map forecast")
    process.close_output()
    expect process.wait_for_exit(1m) == 3
  })
}

test "a bad monsoon is refused as a bad forecast is, before any trial" {
  with_tool(() => {
    expect run_command("map forecast --monsoon gone") == refused(`"gone": no such file or folder`)

    write_file(
      "bad",
      each(
        `{"first_day": "2027-07-01", "sun_percent": [40, 101]}`,
        `{"first_day": "2027-07-01", "sun_percent": []}`,
        `{"first_day": "2027-07-01", "sun_percent": [40], "rain": 1}`,
        `{"first_day": "9999-12-31", "sun_percent": [40, 40]}`,
        "",
      ),
    )
    run = run_command("map forecast --monsoon bad")
    expect run.exit_code == 2 and run == run_command("map bad")
  })
}

fn two_towers(ramche_wh: Int) -> Text {
  """
    \{
      "towers": [
        \{"name": "Mohare", "uplink": true, "battery_wh": 2400, "load_watts": 50, "panel_watts": 500},
        \{"name": "Ramche", "uplink": true, "battery_wh": {ramche_wh}, "load_watts": 50, "panel_watts": 500}
      ],
      "links": [],
      "villages": [\{"name": "Nangi", "towers": ["Mohare", "Ramche"]}]
    }
    """
}

const example_map: [u8] = embed "../examples/map.json"
const example_forecast: [u8] = embed "../examples/forecast.json"
const example_conditions: [u8] = embed "../examples/conditions.json"
const example_monsoon: [u8] = embed "../examples/monsoon.json"

test "the example in README.md" {
  report = """
    Battery endurance, weakest first
     #  Tower      Hours      Range  Of rating  Trial  Started                    Measured
     1  Panchase    16.7  16.4-17.0        38%  full   2027-05-15 10:40   4h10m to 24.90 V
     2  Khopra      28.0  25.4-31.2        54%  short  2027-05-10 08:50   1h00m to 25.50 V
     3  Tadapani    29.2  28.5-29.9        65%  full   2027-05-12 10:05   4h35m to 25.16 V
     4  Dhampus     34.1  33.3-35.0        71%  full   2027-05-10 11:10   5h00m to 25.19 V
     5  Chhomrong   35.0  31.1-40.0        88%  short  2027-05-10 10:00   1h00m to 25.52 V
     6  Beni        39.4  38.1-40.7        87%  full   2027-05-12 10:15   4h30m to 25.28 V
     7  Poon Hill   40.1  38.5-41.9        84%  full   2027-05-11 10:20   3h35m to 25.35 V
     8  Mohare      46.7  46.3-47.1        91%  full   2027-05-15 11:15  23h00m to 24.22 V
     9  Sarangkot   51.0  50.6-51.5        96%  full   2027-05-10 11:10  25h20m to 24.21 V
    10  Ramche      60.0  52.5-70.0       100%  full   2027-05-10 12:05   1h30m to 25.53 V

    Shortened
      Beni: Ended early, with 4h30m measured: the battery needed the rest of its charge to last until the sun returned.
      Dhampus: Ended early, with 5h00m measured: the battery needed the rest of its charge to last until the sun returned.
      Panchase: Ended early, with 4h10m measured: the battery needed the rest of its charge to last until the sun returned.
      Poon Hill: Ended early, with 3h35m measured: contact was lost.
      Tadapani: Ended early, with 4h35m measured: the battery needed the rest of its charge to last until the sun returned.
      Khopra: Short trial only, as there's no other route to Paudwar.
      Chhomrong: Short trial only, as there's no other route to Sinuwa.
      Ramche: Ended early, with 1h30m measured: the sunshine in the forecast couldn't have made up for any more.

    Stopped answering, so check these
      Panchase: No answer for 4h35m in all, first at 2027-05-15 02:30.
      Poon Hill: No answer for 3h00m in all, first at 2027-05-11 14:00. For 3h00m of that, it was being tested or recharged.

    """
  outlook = """

    Monsoon outlook, 2027-07-01 to 2027-07-07

    Towers that may go dark
      Ramche: 24-61 hours, from 2027-07-03 23:00 at the earliest.
      Panchase: 13-26 hours, from 2027-07-03 02:00 at the earliest.
      Khopra: 2-19 hours, from 2027-07-03 22:00 at the earliest.
      Tadapani: 3-16 hours, from 2027-07-04 01:00 at the earliest.
      Chhomrong: 0-14 hours, from 2027-07-04 03:00 at the earliest.
      Dhampus: 0-11 hours, from 2027-07-04 06:00 at the earliest.
      Beni: 0-5 hours, from 2027-07-05 02:00 at the earliest.
      Poon Hill: 0-5 hours, from 2027-07-05 02:00 at the earliest.

    Villages that may be cut off
      Paudwar: 2-19 hours, from 2027-07-03 22:00 at the earliest. At most 0 after replacement.
      Sinuwa: 0-14 hours, from 2027-07-04 03:00 at the earliest. At most 4 after replacement.
      Ghandruk: 0-11 hours, from 2027-07-04 06:00 at the earliest. At most 0 after replacement.
      Nangi: 0-5 hours, from 2027-07-05 02:00 at the earliest. At most 0 after replacement.
      Ghorepani: 0-5 hours, from 2027-07-05 02:00 at the earliest. At most 0 after replacement.

    Batteries to replace
      Panchase: 38% of its rating. Needed by Nangi, Paudwar.
      Khopra: 54% of its rating. Needed by Paudwar.
      Tadapani: 65% of its rating. Needed by Ghorepani.
      Dhampus: 71% of its rating. Needed by Ghandruk, Ghorepani, Sinuwa.
      Chhomrong: may be worn, at 77-100% of its rating. Needed by Sinuwa.

    """
  with_tool(() => {
    write_file("map", example_map)
    write_file("forecast", example_forecast)
    write_file("conditions", example_conditions)
    expect run_command("map forecast --conditions conditions --quiet")
      == CommandResult { stdout: report }

    write_file("monsoon", example_monsoon)
    expect run_command("map forecast --conditions conditions --monsoon monsoon --quiet")
      == CommandResult { stdout: report + outlook }

    expect run_command(`map forecast --only Ramche --only "Poon Hill"`).stdout.ends_with(
      "\nNot chosen for this run\n"
        + "  Sarangkot, Beni, Dhampus, Panchase, Mohare, Tadapani, Khopra, Chhomrong.\n"
    )
  })
}

// The cases from here on are the owner's, for the monsoon outlook.

fn run_with_monsoon(map: Str, conditions: Str, monsoon: Str) -> CommandResult {
  write_file("map", map)
  write_file("forecast", `{"first_day": "2027-05-10", "sun_percent": [90, 90, 90, 90, 90, 90]}`)
  write_file("conditions", conditions)
  write_file("monsoon.json", monsoon)
  run_command("map forecast --conditions conditions --monsoon monsoon.json")
}

test "a monsoon with more than a clear day's sunshine is refused" {
  with_tool(() => {
    monsoon = `{"first_day": "2027-07-01", "sun_percent": [40, 101]}`
    expect run_with_monsoon(two_towers(2400), `{"health_percent": {}}`, monsoon)
      == refused(`"monsoon.json": "sun_percent[1]": must be 0 to 100`)
  })
}
