// These tests run the real main on a simulated machine.
import server/scenarios { CommandResult, run_command, write_file }

const one_tower = """
  \{
    "towers": [
      \{"name": "Mohare", "uplink": true, "battery_wh": 2400, "load_watts": 50, "panel_watts": 500}
    ],
    "links": [],
    "villages": [\{"name": "Nangi", "towers": ["Mohare"]}]
  }
  """

const worn = """
  \{
    "health_percent": \{"Mohare": 50},
    "silences": [\{"tower": "Mohare", "date": "2027-05-10", "time": "09:00", "minutes": 30}],
    "sun_percent": [100]
  }
  """

fn with_tool(scene: fn()) {
  files: [(Str, [u8])] = [
    ("map", one_tower),
    ("forecast", `{"first_day": "2027-05-10", "sun_percent": [100]}`),
    ("worn", worn),
  ]
  scenarios.run(main, autostart: false, files: files, scene)
}

with scenarios

test "events go to standard error, and the report to standard output" {
  with_tool(() => {
    report = """
      Battery endurance, weakest first
      #  Tower   Hours      Range  Of rating  Trial  Started                   Measured
      1  Mohare   46.7  40.0-56.0        97%  short  2027-05-10 08:45  1h00m to 25.54 V

      Shortened
        Mohare: Short trial only, as there's no other route to Nangi.

      """
    log = """
      2027-05-10 08:45  Mohare: short trial started
      2027-05-10 09:45  Mohare: trial ended: its hour was up
      2027-05-10 09:55  Mohare: full again

      """
    expect run_command("map forecast") == CommandResult { stdout: report, stderr: log }
    expect run_command("map forecast --quiet") == CommandResult { stdout: report }
  })
}

test "the simulated conditions show up in the report" {
  with_tool(() => {
    run = run_command("map forecast --conditions worn")
    expect run.exit_code == 0 and run.stdout.contains("with 0h10m measured: contact was lost")
  })
}

test "a battery that can't last an hour isn't paused, and the report says so" {
  with_tool(() => {
    write_file("dead", `{"health_percent": {"Mohare": 1}}`)
    report = """
      No battery's endurance could be estimated.

      Skipped
        Mohare: When enough sun for a trial was last forecast, it hadn't yet answered after an hour of darkness. Its battery may be too weak to pause, so check it.

      """
    expect run_command("map forecast --conditions dead") == CommandResult { stdout: report }
  })
}

test "the speed changes how long a run takes, and nothing else" {
  with_tool(() => {
    expected = run_command("map forecast --conditions worn")
    start = Clock.monotonic()
    expect run_command("map forecast --conditions worn --speed 3600") == expected
    expect 9s < Clock.monotonic() - start < 10s  // The tower is full again at 09:30.
    expect run_command("map forecast --speed 0").exit_code == 2
  })
}

fn refused(message: Str) -> CommandResult {
  CommandResult { exit_code: 2, stderr: "battery-trials: {message}\n" }
}

test "bad input is refused with the file's name, before any trial" {
  with_tool(() => {
    expect run_command("map").exit_code == 2
    expect run_command("map gone") == refused(`"gone": no such file or folder`)

    write_file("bad", one_tower.replace("true", "false"))
    expect run_command("bad forecast")
      == refused(`"bad": the village Nangi has no route to an uplink`)

    write_file("bad", `{"first_day": "2027-05-10", "sun_percent": [120]}`)
    expect run_command("map bad") == refused(`"bad": "sun_percent[0]": must be 0 to 100`)

    write_file("bad", worn.replace("Mohare", "Beni"))
    expect run_command("map forecast --conditions bad")
      == refused(`"bad": the map has no tower named Beni`)
  })
}

test "a report that nobody reads is said to be lost" {
  with_tool(() => {
    process = scenarios.start_command("map forecast")
    process.close_output()
    expect process.wait_for_exit(1m) == 3
  })
}

test "Ctrl-C ends the trials, and still prints a report" {
  with_tool(() => {
    process = scenarios.start_command("map forecast --speed 60")
    scenarios.wait(9m + 2s)
    process.signal(:int)
    expect process.wait_for_exit(1s) == 130
    expect process.stdout().contains("with 0h15m measured: the command was interrupted")
  })
}

test "a tower that an interruption kept from its trial isn't blamed for it" {
  with_tool(() => {
    process = scenarios.start_command("map forecast --speed 60")
    scenarios.wait(1m)
    process.signal(:term)
    expect process.wait_for_exit(1s) == 143
    expect process.stdout().contains("Mohare: The command was interrupted before its turn.")
  })
}
