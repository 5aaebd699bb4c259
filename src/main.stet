// battery-trials MAP FORECAST [--conditions FILE] [--speed N] [--quiet]
//
// Runs battery trials at simulated towers. It logs each event to standard error, and prints the
// report to standard output.
import cli
import io
import json
import sockets
import ./campaign { Campaign }
import ./forecast { Forecast }
import ./map_file
import ./mountain { Conditions, Mountain }
import ./radio { Radio }
import ./report
import ./runner
import ./simulator { Simulator, Speed, World }

claim never uses Radio.send except [runner.send_orders]

// Tests how long each relay tower can run on its battery, without putting a village at risk.
data Options {
  map: cli.File,          // the towers, their links and the villages
  forecast: cli.File,     // each day's expected sunshine; the trials fit into these days
  conditions: cli.File?,  // the simulated batteries' health, radio silences and real weather
  speed: Speed?,          // run only N times faster than real life, so that you can watch
  quiet: Bool,            // don't log the events
}

Options is cli.Cli {
  map as "MAP",
  forecast as "FORECAST",
  conditions as "--conditions FILE",
  speed as "--speed N",
  quiet as "-q --quiet"
}

type BadInput { message: LogLine }

// Reads a file and parses it, and names the file in any failure.
fn load<T: Owned, E: Shown>(file: cli.File, parse: fn([u8]) -> T fails E) -> T {
  source = io.read(file.path()) catch e { fail BadInput { message: "{e}" } }
  parse(source) catch e { fail BadInput { message: "{file.path()}: {e}" } }
}

fn prepare(options: Options) -> (Campaign, Mountain) {
  network = load(options.map, source => map_file.parse(source))
  forecast = load(options.forecast, source => json.decode_strict<Forecast>(source))
  mountain = if options.conditions is some(file) {
    load(file, source => Mountain(network, forecast, json.decode_strict<Conditions>(source)))
  } else {
    Mountain(network, forecast, Conditions {}) catch _ { panic("no conditions name no towers") }
  }

  (Campaign(network, forecast), mountain)
}

fn run_trials(edit campaign: Campaign, take mountain: Mountain, options: Options) {
  simulator = Simulator(options.speed)
  with World = take mountain {
    with Radio = simulator {
      runner.run(
        edit campaign,
        now => simulator.wait_until(now),
        line => {
          if not options.quiet { io.print_error(line) }
        },
      )
    }
  }
}

fn main() -> u8 {
  options = cli.read<Options>("battery-trials") catch e { return cli.report(e) }
  var (campaign, mountain) = prepare(options) catch e {
    return io.report(2, "battery-trials: {e.message}")
  }

  (_, received) = sockets.until_signal([:int, :term, :hup], 10s, () => {
    run_trials(edit campaign, mountain, options)
  })

  io.write_stdout(report.render(campaign)) catch e {
    return io.report(3, "battery-trials: the report was lost: {e}")
  }

  // Shells expect a program to end by the signal that it received.
  if received is some(signal) { Signals.exit_with_signal(signal) }
  0
}
