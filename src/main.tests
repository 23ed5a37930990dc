// The command as a whole. Tests of one subject are beside its module, and use these helpers too.
import server/scenarios { CommandResult, read_file, run_command }

// Runs a scene in which commands start the real main, on a simulated machine.
pub fn with_tool(scene: fn()) { scenarios.run(main, autostart: false, scene) }

// What the command says when it refuses a command line.
pub fn refusal_of(arguments: Str) -> Text {
  result = run_command(arguments)
  expect result.exit_code == 2 and result.stdout == ""
  result.stderr
}

test "an unknown command is refused" with scenarios {
  with_tool(() => { expect run_command("abacus").exit_code == 2 })
}

test "straight prints an SVG at its true size, or saves the same one" with scenarios {
  with_tool(() => {
    printed = run_command("straight --length 100 --top none --slide c --bottom D").stdout
    expect printed.contains(`width="140mm" height="122.3mm" viewBox="0 0 140 122.3"`)
    expect run_command("straight -l 100 --top none --slide c --bottom D -o rule.svg")
      == CommandResult {}
    expect read_file("rule.svg") == printed
  })
}

test "a refused rule saves nothing, and a file that can't be saved is reported" with scenarios {
  with_tool(() => {
    expect refusal_of("straight --length 1 -o rule.svg").contains("too short")
    expect read_file("rule.svg") is none
    expect run_command("straight -o missing/rule.svg").exit_code == 1
  })
}
