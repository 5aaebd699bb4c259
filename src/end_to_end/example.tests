// The files in examples/, and what README.md shows of them.
import server/scenarios { CommandResult, run_command }
import ../main { with_files }

with scenarios

const example_files: [(Str, [u8])] = embed "../../examples/"
const small_files: [(Str, [u8])] = embed "../../examples/small/"
const readme: Str = embed "../../README.md"

// Says whether README.md has these lines as a whole block of code.
fn is_shown(text: Str) -> Bool {
  block = text.trim_end().lines().map(line => if line.is_empty() { "" } else { "    {line}" })
  after = readme.cut_text("\n\n{block.join("\n")}\n\n").1 else return false
  not after.starts_with(" ")
}

test "README.md shows the small example's files, and all that each command prints" {
  for (_, contents) in small_files { expect is_shown(contents.utf8_lossy()) }

  prompt = "$ ../../tmp/main "
  commands = readme.lines().filter_map(line => line.trim_start().strip_prefix(prompt))
  expect commands.size == 3
  with_files(small_files, () => {
    for command in commands {
      run = run_command(command)
      expect run.exit_code == 0 and is_shown("{prompt}{command}\n{run.stderr}{run.stdout}")
    }
  })
}

test "the example with ten towers" {
  report = """
    Battery endurance, weakest first
     #  Tower      Hours      Range  Of rating  Trial  Started                    Measured
     1  Panchase    16.7  16.4-17.0        38%  full   2027-05-15 10:40   4h10m to 24.90 V
     2  Khopra      28.0  25.4-31.2        54%  short  2027-05-10 08:50   1h00m to 25.50 V
     3  Tadapani    29.2  28.5-29.9        65%  full   2027-05-12 10:05   4h35m to 25.16 V
     4  Dhampus     34.1  33.3-35.0        71%  full   2027-05-10 11:10   5h00m to 25.19 V
     5  Chhomrong   35.0  31.1-40.0        88%  short  2027-05-10 10:00   1h00m to 25.52 V
     6  Beni        39.4  38.1-40.7        87%  full   2027-05-12 10:15   4h30m to 25.28 V
     7  Poon Hill   40.1  38.5-41.9        84%  full   2027-05-11 10:20   3h35m to 25.35 V
     8  Mohare      46.7  46.3-47.1        91%  full   2027-05-15 11:15  23h00m to 24.22 V
     9  Sarangkot   51.0  50.6-51.5        96%  full   2027-05-10 11:10  25h20m to 24.21 V
    10  Ramche      60.0  52.5-70.0       100%  full   2027-05-10 12:05   1h30m to 25.53 V

    Shortened
      Beni: Ended early, with 4h30m measured: the battery needed the rest of its charge to last until the sun returned.
      Dhampus: Ended early, with 5h00m measured: the battery needed the rest of its charge to last until the sun returned.
      Panchase: Ended early, with 4h10m measured: the battery needed the rest of its charge to last until the sun returned.
      Poon Hill: Ended early, with 3h35m measured: contact was lost.
      Tadapani: Ended early, with 4h35m measured: the battery needed the rest of its charge to last until the sun returned.
      Khopra: Short trial only, as there's no other route to Paudwar.
      Chhomrong: Short trial only, as there's no other route to Sinuwa.
      Ramche: Ended early, with 1h30m measured: the sunshine in the forecast couldn't have made up for any more.

    Stopped answering, so check these
      Panchase: No answer for 4h35m in all, first at 2027-05-15 02:30.
      Poon Hill: No answer for 3h00m in all, first at 2027-05-11 14:00. For 3h00m of that, it was being tested or recharged.

    """
  outlook = """

    Monsoon outlook, 2027-07-01 to 2027-07-07

    Towers that may go dark
      Ramche: 24-61 hours, from 2027-07-03 23:00 at the earliest.
      Panchase: 13-26 hours, from 2027-07-03 02:00 at the earliest.
      Khopra: 2-19 hours, from 2027-07-03 22:00 at the earliest.
      Tadapani: 3-16 hours, from 2027-07-04 01:00 at the earliest.
      Chhomrong: 0-14 hours, from 2027-07-04 03:00 at the earliest.
      Dhampus: 0-11 hours, from 2027-07-04 06:00 at the earliest.
      Beni: 0-5 hours, from 2027-07-05 02:00 at the earliest.
      Poon Hill: 0-5 hours, from 2027-07-05 02:00 at the earliest.

    Villages that may be cut off
      Paudwar: 2-19 hours, from 2027-07-03 22:00 at the earliest. At most 0 after replacement.
      Sinuwa: 0-14 hours, from 2027-07-04 03:00 at the earliest. At most 4 after replacement.
      Ghandruk: 0-11 hours, from 2027-07-04 06:00 at the earliest. At most 0 after replacement.
      Nangi: 0-5 hours, from 2027-07-05 02:00 at the earliest. At most 0 after replacement.
      Ghorepani: 0-5 hours, from 2027-07-05 02:00 at the earliest. At most 0 after replacement.

    Batteries to replace
      Panchase: 38% of its rating. Needed by Nangi, Paudwar.
      Khopra: 54% of its rating. Needed by Paudwar.
      Tadapani: 65% of its rating. Needed by Ghorepani.
      Dhampus: 71% of its rating. Needed by Ghandruk, Ghorepani, Sinuwa.
      Chhomrong: may be worn, at 77-100% of its rating. Needed by Sinuwa.

    """
  with_files(example_files, () => {
    expect run_command("map.json forecast.json --conditions conditions.json --quiet")
      == CommandResult { stdout: report }

    expect run_command(
      "map.json forecast.json --conditions conditions.json --monsoon monsoon.json --quiet"
    ) == CommandResult { stdout: report + outlook }

    expect run_command(`map.json forecast.json --only Ramche --only "Poon Hill"`).stdout.ends_with(
      "\nNot chosen for this run\n"
        + "  Sarangkot, Beni, Dhampus, Panchase, Mohare, Tadapani, Khopra, Chhomrong.\n"
    )
  })
}
