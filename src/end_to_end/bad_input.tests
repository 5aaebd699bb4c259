// Files that are refused. choosing.tests has the names that `--only` refuses.
import json
import server/scenarios { run_command, write_file }
import ../main { Inputs, refused, run_on, with_inputs }
import ./maps { MapFile, one_tower, relay, serving, two_towers, uplink, village }

with scenarios

test "bad input is refused with the file's name, before any trial" {
  with_inputs(Inputs { map: one_tower(), forecast: [100] }, () => {
    expect run_command("map").exit_code == 2
    expect run_command("map gone") == refused(`"gone": no such file or folder`)

    write_file("bad", json.encode(serving("Nangi", [relay("Mohare")])))
    expect run_command("bad forecast")
      == refused(`"bad": the village Nangi has no route to an uplink`)

    write_file("bad", `{"first_day": "2027-05-10", "sun_percent": [120]}`)
    expect run_command("map bad") == refused(`"bad": "sun_percent[0]": must be 0 to 100`)

    write_file("bad", `{"health_percent": {"Beni": 50}}`)
    expect run_command("map forecast --conditions bad")
      == refused(`"bad": the map has no tower named Beni`)
  })
}

test "a map with two names that differ only in case is refused" {
  map = MapFile {
    towers: [uplink("Mohare"), uplink("mohare")],
    villages: [village("Nangi", ["Mohare"])],
  }

  expect run_on(Inputs { map, forecast: [90] }) == refused(`"map": two towers are named mohare`)
}

test "a map is refused if a village's towers are linked only to each other" {
  map = MapFile {
    towers: [uplink("Mohare"), relay("Ramche"), relay("Khopra")],
    links: [("Ramche", "Khopra")],
    villages: [village("Nangi", ["Mohare", "Ramche"]), village("Paudwar", ["Khopra"])],
  }

  expect run_on(Inputs { map, forecast: [90] })
    == refused(`"map": the village Paudwar has no route to an uplink`)
}

test "a bad monsoon is refused as a bad forecast is, before any trial" {
  with_inputs(Inputs { map: one_tower(), forecast: [100] }, () => {
    expect run_command("map forecast --monsoon gone") == refused(`"gone": no such file or folder`)

    write_file(
      "bad",
      each(
        `{"first_day": "2027-07-01", "sun_percent": [40, 101]}`,
        `{"first_day": "2027-07-01", "sun_percent": []}`,
        `{"first_day": "2027-07-01", "sun_percent": [40], "rain": 1}`,
        `{"first_day": "9999-12-31", "sun_percent": [40, 40]}`,
        "",
      ),
    )
    run = run_command("map forecast --monsoon bad")
    expect run.exit_code == 2 and run == run_command("map bad")
  })
}

test "a monsoon with more than a clear day's sunshine is refused" {
  expect run_on(Inputs { map: two_towers(), forecast: [90; 6], monsoon: [40, 101] })
    == refused(`"monsoon": "sun_percent[1]": must be 0 to 100`)
}
