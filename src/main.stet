// battery-trials MAP FORECAST [--conditions FILE] [--monsoon FILE] [--only TOWER]... [--speed N]
//   [--quiet]
//
// Runs battery trials at simulated towers. It logs each event to standard error, and prints the
// report to standard output.
import cli
import io
import json
import sockets
import unix
import ./campaign { Campaign }
import ./forecast { Forecast }
import ./map_file
import ./mountain { Conditions, Mountain }
import ./network { Network, TowerId }
import ./outlook { Outlook }
import ./outlook_report
import ./radio { Radio }
import ./report
import ./runner
import ./simulator { Simulator, Speed, World }

claim never uses Radio.send except [runner.send_orders]

const stop_signals: [unix.SignalKind; 3] = [:int, :term, :hup]
const grace = 10s

// Tests how long each relay tower can run on its battery, without putting a village at risk.
data Options {
  map: cli.File,          // the towers, their links and the villages
  forecast: cli.File,     // each day's expected sunshine; the trials fit into these days
  conditions: cli.File?,  // the simulated batteries' health, radio silences and real weather
  monsoon: cli.File?,     // each day's sunshine in the monsoon, for an outlook after the report
  only: List<Text>,       // test just this tower, named exactly as in the map
  speed: Speed?,          // run only N times faster than real life, so that you can watch
  quiet: Bool,            // don't log the events
}

Options is cli.Cli {
  map as "MAP",
  forecast as "FORECAST",
  conditions as "--conditions FILE",
  monsoon as "--monsoon FILE",
  only as "--only TOWER",
  speed as "--speed N",
  quiet as "-q --quiet"
}

type BadInput { message: LogLine }

// Reads a file and parses it, and names the file in any failure.
fn load<T: Owned, E: Shown>(file: cli.File, parse: fn([u8]) -> T fails E) -> T {
  source = io.read(file.path()) catch e { fail BadInput { message: "{e}" } }
  parse(source) catch e { fail BadInput { message: "{file.path()}: {e}" } }
}

fn load_forecast(file: cli.File) -> Forecast {
  load(file, source => json.decode_strict<Forecast>(source))
}

// Returns the towers that `--only` names, or none if it wasn't given.
fn choose(network: Network, names: [Text]) -> Set<TowerId>? {
  if names.is_empty() { return none }
  towers = names.map(name => map_file.find_tower(network.towers, name)) catch e {
    fail BadInput { message: "--only: {e}" }
  }

  Set.of(towers)
}

// Returns the trials, the towers to run them at, and the monsoon if there is one.
fn prepare(options: Options) -> (Campaign, Mountain, Forecast?) {
  // With `--only`, no tower is chosen unless it's named.
  claim if succeeds and not options.only.is_empty() {
    every id, tower in result.0.roster.network.towers {
      if result.0.is_chosen(id) { options.only.has(tower.name) }
    }
  }

  network = load(options.map, source => map_file.parse(source))
  forecast = load_forecast(options.forecast)
  mountain = if options.conditions is some(file) {
    load(file, source => Mountain(network, forecast, json.decode_strict<Conditions>(source)))
  } else {
    Mountain(network, forecast, Conditions {}) catch _ { panic("no conditions name no towers") }
  }

  campaign = Campaign(network, forecast, choose(network, options.only))
  (campaign, mountain, options.monsoon.map(file => load_forecast(file)))
}

fn run_trials(edit campaign: Campaign, take mountain: Mountain, options: Options) {
  simulator = Simulator(options.speed)
  with World = take mountain {
    with Radio = simulator {
      runner.run(
        edit campaign,
        now => simulator.wait_until(now),
        line => {
          if not options.quiet { io.print_error(line) }
        },
      )
    }
  }
}

// Returns any signal that came while the outlook was being worked out. The rest of the report goes
// out before that, so that however long the outlook takes, it can't cost the trials' results.
fn print_report(campaign: Campaign, monsoon: Forecast?) -> unix.SignalKind? {
  io.write_stdout(report.render(campaign))
  season = try monsoon
  (text, received) = sockets.until_signal(stop_signals, grace, () => {
    outlook_report.render(campaign.roster.network, season, Outlook.after(campaign, season))
  })

  io.write_stdout(text)
  received
}

fn main() -> u8 {
  options = cli.read<Options>("battery-trials") catch e { return cli.report(e) }
  var (campaign, mountain, monsoon) = prepare(options) catch e {
    return io.report(2, "battery-trials: {e.message}")
  }

  (_, during_trials) = sockets.until_signal(stop_signals, grace, () => {
    run_trials(edit campaign, mountain, options)
  })

  during_outlook = print_report(campaign, monsoon) catch e {
    return io.report(3, "battery-trials: the report was lost: {e}")
  }

  // Shells expect a program to end by the signal that it received.
  if (during_trials else during_outlook) is some(signal) { Signals.exit_with_signal(signal) }
  0
}
