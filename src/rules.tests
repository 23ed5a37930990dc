// The two shapes of rule and the choice of parts, through the command.
import server/scenarios { CommandResult, read_file, run_command }
import ./main { refusal_of, with_tool }

test "circular draws a base of the given diameter, and a dial" with scenarios {
  with_tool(() => {
    printed = run_command("circular --diameter 100 --base D --dial C").stdout
    expect printed.contains(`<circle class="cut" cx="50" cy="50" r="50" `)
    expect printed.contains(`<circle class="cut" cx="41.8" cy="41.8" r="41.8" `)
    expect refusal_of("circular --dial none").contains("--dial needs a scale")
    expect refusal_of("circular -d 99.9")
      == "sliderule: that many scales need a --diameter of at least 100 mm\n"
  })
}

// The scales in the order that they're drawn.
fn scales_drawn(arguments: Str) -> Text {
  run_command(arguments).stdout
    .lines()
    .filter_map(line => line.strip_prefix(`<g class="scale `)?.trim_suffix(`">`))
    .join(" ")
}

test "a wheel of 100 mm has all six scales, even without --paper" with scenarios {
  with_tool(() => {
    expect run_command("circular -d 100 -o small.svg") == CommandResult {}
    expect read_file("small.svg") == run_command("circular -d 100").stdout
    expect scales_drawn("circular -d 100") == "D A L C CI S"
  })
}

test "each option puts its scales on its own part, in the order given" with scenarios {
  with_tool(() => {
    // Each flap and each disc is drawn from its edge away, and the bottom flap is first.
    straight = "straight -l 100 --top K,A --slide B,C --bottom D,L"
    expect scales_drawn("{straight} -p body") == "D L A K"
    expect scales_drawn("{straight} -p slide") == "B C"
    expect scales_drawn("circular --base K,D --dial C,S -p base") == "D K"
    expect scales_drawn("circular --base K,D --dial C,S -p dial") == "C S"
  })
}

test "the usual rules fit on a sheet of A4" with scenarios {
  with_tool(() => {
    expect run_command("straight").stdout.contains(`width="290mm" height="199.1mm"`)
    expect run_command("circular").stdout.contains(`width="150mm" height="272.1mm"`)
  })
}

test "parts can be drawn by themselves, for a rule that's too large for one sheet" with scenarios {
  with_tool(() => {
    expect run_command("circular -d 190 --part base").stdout
      .contains(`width="200mm" height="211.7mm"`)
    printed = run_command("straight -p slide -p cursor").stdout
    expect printed.count("<g id=") == 3
      and printed.contains(`id="bar"`)
      and printed.contains(`id="slide"`)
      and printed.contains(`id="cursor"`)
    expect refusal_of("circular --part slide")
      == "sliderule: --part has to be one of base, dial, cursor, guide\n"
  })
}
