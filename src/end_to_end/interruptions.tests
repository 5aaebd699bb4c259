// What's printed after Ctrl-C or another signal. At `--speed 60`, a second stands for a minute.
import server/scenarios
import ../main { Inputs, Silence, with_inputs }
import ./maps { one_tower, two_towers }

with scenarios

test "Ctrl-C ends the trials, and still prints a report" {
  with_inputs(Inputs { map: one_tower(), forecast: [100] }, () => {
    process = scenarios.start_command("map forecast --speed 60")
    scenarios.wait(9m + 2s)
    process.signal(:int)
    expect process.wait_for_exit(1s) == 130
    expect process.stdout().contains("with 0h15m measured: the command was interrupted")
  })
}

test "a tower that an interruption kept from its trial isn't blamed for it" {
  with_inputs(Inputs { map: one_tower(), forecast: [100] }, () => {
    process = scenarios.start_command("map forecast --speed 60")
    scenarios.wait(1m)
    process.signal(:term)
    expect process.wait_for_exit(1s) == 143
    expect process.stdout().contains("Mohare: The command was interrupted before its turn.")
  })
}

test "the outlook follows Ctrl-C too, with the towers that weren't reached as not measured" {
  inputs = Inputs {
    map: one_tower(),
    forecast: [100],
    monsoon: [0, 0],
    monsoon_first_day: "2026-12-31",
  }

  with_inputs(inputs, () => {
    process = scenarios.start_command("map forecast --monsoon monsoon --speed 60")
    scenarios.wait(1m)
    process.signal(:int)
    expect process.wait_for_exit(1s) == 130
    expect process.stdout() == """
      No battery's endurance could be estimated.

      Skipped
        Mohare: The command was interrupted before its turn.

      Monsoon outlook, 2026-12-31 to 2027-01-01

      Towers that may go dark
        Mohare: not measured.

      Villages that may be cut off
        Nangi: 0-48 hours, from 2026-12-31 00:00 at the earliest. At most 1 after replacement.

      Batteries to replace
        Mohare: not measured, so test it first. Needed by Nangi.

      """
  })
}

test "Ctrl-C skips only the chosen towers, and the others come before the outlook" {
  inputs = Inputs {
    map: two_towers(),
    forecast: [100],
    monsoon: [0, 0],
    monsoon_first_day: "2026-12-31",
  }

  with_inputs(inputs, () => {
    process = scenarios.start_command("map forecast --only Ramche --monsoon monsoon --speed 60")
    scenarios.wait(1m)
    process.signal(:int)
    expect process.wait_for_exit(1s) == 130
    report = """
      No battery's endurance could be estimated.

      Skipped
        Ramche: The command was interrupted before its turn.

      Not chosen for this run
        Mohare.

      Monsoon outlook, 2026-12-31 to 2027-01-01

      Towers that may go dark
        Mohare: not measured.
        Ramche: not measured.

      """
    expect process.stdout().starts_with(report)
  })
}

// At this speed a check comes every 5 s, and one with a silent tower takes 0.75 s.
test "silences are reported after Ctrl-C too, without the check that it canceled" {
  silences = [Silence { tower: "Mohare", time: "00:05", minutes: 999 }]
  with_inputs(Inputs { map: one_tower(), forecast: [100], silences }, () => {
    section = "\nStopped answering, so check these\n  Mohare: No answer for 0h15m in all,"
      + " first at 2027-05-10 00:05. It was still silent at the end.\n"
    (wait, is_listed) = each((12s, false), (15.4s, false), (17s, true), (20.4s, true))

    process = scenarios.start_command("map forecast --conditions conditions --speed 60")
    scenarios.wait(wait)
    process.signal(:int)
    expect process.wait_for_exit(1s) == 130
    expect process.stdout().ends_with("before its turn.\n" + if is_listed { section } else { "" })
  })
}
