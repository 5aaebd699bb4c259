// battery-trials MAP
import cli
import io
import ./map_file

// Lists the towers that have no alternative route.
data Options {
  map: cli.File,  // the towers, their links and the villages, as JSON
}

Options is cli.Cli { map as "MAP" }

fn main() -> u8 {
  options = cli.read<Options>("battery-trials") catch e { return cli.report(e) }
  network = map_file.parse(io.read(options.map.path())) catch e {
    return io.report(2, "battery-trials: {e}")
  }

  for id, tower in network.towers {
    if not network.cut_off([id]).is_empty() { Console.print(tower.name) }
  }

  0
}
