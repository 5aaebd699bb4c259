// Runs the real main on a simulated machine, for the tests in end_to_end/, which has a file for
// each subject.
import json { Json }
import server/scenarios { CommandResult, run_command }
import ./end_to_end/maps { MapFile }

// What a run's files say. The lists of numbers are each day's sunshine.
pub data Inputs {
  map: MapFile,
  forecast: List<Int>,
  first_day: Text = "2027-05-10",
  health: List<(Text, Int)> = [],
  silences: List<Silence> = [],
  real_sun: List<Int> = [],
  monsoon: List<Int> = [],  // If it's empty, no outlook is asked for.
  monsoon_first_day: Text = "2027-07-01",
}

pub data Silence { tower: Text, date: Text = "2027-05-10", time: Text, minutes: Int }

data ForecastFile { first_day: Text, sun_percent: List<Int> }

data ConditionsFile {
  health_percent: Map<Text, Int>,
  silences: List<Silence>,
  sun_percent: List<Int>,
}

ForecastFile is Json
ConditionsFile is Json

pub fn with_files(files: [(Str, [u8])], scene: fn()) {
  scenarios.run(main, autostart: false, files: files, scene)
}

// Plays the scene on a machine that has the files "map", "forecast", "conditions" and "monsoon".
pub fn with_inputs(inputs: Inputs, scene: fn()) {
  map = json.encode(inputs.map)
  forecast = json.encode(ForecastFile { first_day: inputs.first_day, sun_percent: inputs.forecast })
  conditions = json.encode(ConditionsFile {
    health_percent: Map.of_pairs(inputs.health),
    silences: inputs.silences,
    sun_percent: inputs.real_sun,
  })

  monsoon =
    json.encode(ForecastFile { first_day: inputs.monsoon_first_day, sun_percent: inputs.monsoon })
  with_files(
    [("map", map), ("forecast", forecast), ("conditions", conditions), ("monsoon", monsoon)],
    scene,
  )
}

// Runs the command on all of the inputs, with any further options.
pub fn run_on(inputs: Inputs, options: Str = "") -> CommandResult {
  monsoon = if inputs.monsoon.is_empty() { "" } else { "--monsoon monsoon" }
  var run = CommandResult {}
  with_inputs(inputs, () => {
    run = run_command("map forecast --conditions conditions {monsoon} {options}")
  })

  run
}

// Returns what a run prints, and expects it to succeed.
pub fn report_on(inputs: Inputs, options: Str = "") -> Text {
  run = run_on(inputs, options)
  expect run.exit_code == 0
  run.stdout
}

pub fn refused(message: Str) -> CommandResult {
  CommandResult { exit_code: 2, stderr: "battery-trials: {message}\n" }
}
