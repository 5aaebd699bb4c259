// These tests run the real main on a simulated machine.
import server/scenarios { CommandResult, run_command }

const example_map: [u8] = embed "../examples/map.json"

fn with_tool(scene: fn()) {
  scenarios.run(main, autostart: false, () => {
    scenarios.write_file("map.json", example_map)
    scene()
  })
}

test "it lists the towers that have no alternative route" with scenarios {
  with_tool(() => {
    expect run_command("map.json") == CommandResult { stdout: "Khopra\nChhomrong\n" }
  })
}
