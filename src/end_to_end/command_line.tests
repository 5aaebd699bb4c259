// Where the output goes, the exit codes, and the options that change no trial.
import server/scenarios { CommandResult, run_command }
import ../main { Inputs, Silence, with_inputs }
import ./maps { one_tower }

with scenarios

// The tower goes silent early in its trial.
fn worn_and_silent() -> Inputs {
  Inputs {
    map: one_tower(),
    forecast: [100],
    real_sun: [100],
    health: [("Mohare", 50)],
    silences: [Silence { tower: "Mohare", time: "09:00", minutes: 30 }],
  }
}

test "events go to standard error, and the report to standard output" {
  with_inputs(Inputs { map: one_tower(), forecast: [100] }, () => {
    report = """
      Battery endurance, weakest first
      #  Tower   Hours      Range  Of rating  Trial  Started                   Measured
      1  Mohare   46.7  40.0-56.0        97%  short  2027-05-10 08:45  1h00m to 25.54 V

      Shortened
        Mohare: Short trial only, as there's no other route to Nangi.

      """
    log = """
      2027-05-10 08:45  Mohare: short trial started
      2027-05-10 09:45  Mohare: trial ended: its hour was up
      2027-05-10 09:55  Mohare: full again

      """
    expect run_command("map forecast") == CommandResult { stdout: report, stderr: log }
    expect run_command("map forecast --quiet") == CommandResult { stdout: report }
  })
}

test "the simulated conditions show up in the report" {
  with_inputs(worn_and_silent(), () => {
    run = run_command("map forecast --conditions conditions")
    expect run.exit_code == 0 and run.stdout.contains("with 0h10m measured: contact was lost")
  })
}

test "the speed changes how long a run takes, and nothing else" {
  with_inputs(worn_and_silent(), () => {
    expected = run_command("map forecast --conditions conditions")
    start = Clock.monotonic()
    expect run_command("map forecast --conditions conditions --speed 3600") == expected
    expect 9s < Clock.monotonic() - start < 10s  // The tower is full again at 09:30.
    expect run_command("map forecast --speed 0").exit_code == 2
  })
}

test "a report that nobody reads is said to be lost" {
  with_inputs(Inputs { map: one_tower(), forecast: [100] }, () => {
    process = scenarios.start_command("map forecast")
    process.close_output()
    expect process.wait_for_exit(1m) == 3
  })
}
