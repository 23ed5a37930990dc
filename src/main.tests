// These tests run the real main on a simulated machine.
import server/scenarios { CommandResult, run_command }

fn with_tool(scene: fn()) { scenarios.run(main, autostart: false, scene) }

test "scales lists each scale with its formula" with scenarios {
  with_tool(() => {
    lines = run_command("scales").stdout.lines().map(line => Text(line))
    expect lines[0] == "C    x       multiplies and divides, with D"
    expect lines[4] == "A    x²      squares of D"
  })
}

test "an unknown command is refused" with scenarios {
  with_tool(() => { expect run_command("abacus").exit_code == 2 })
}
