// The command as a whole. Tests of one subject are beside its module, and use these helpers too.
import server/scenarios { CommandResult, read_file, run_command }
import ./printed { drawn_after, page, part_in, split_warning }
import ./scales { Scale }

// Runs a scene in which commands start the real main, on a simulated machine.
pub fn with_tool(scene: fn()) { scenarios.run(main, autostart: false, scene) }

// What the command says when it refuses a command line.
pub fn refusal_of(arguments: Str) -> Text {
  result = run_command(arguments)
  expect result.exit_code == 2 and result.stdout == ""
  result.stderr
}

test "an unknown command is refused" with scenarios {
  with_tool(() => { expect run_command("abacus").exit_code == 2 })
}

test "straight prints an SVG at its true size, or saves the same one" with scenarios {
  with_tool(() => {
    printed = run_command("straight --length 100 --top none --slide c --bottom D").stdout
    expect printed.contains(`width="140mm" height="122.3mm" viewBox="0 0 140 122.3"`)
    expect run_command("straight -l 100 --top none --slide c --bottom D -o rule.svg")
      == CommandResult {}
    expect read_file("rule.svg") == printed
  })
}

test "a refused rule saves nothing, and a file that can't be saved is reported" with scenarios {
  with_tool(() => {
    expect refusal_of("straight --length 1 -o rule.svg").contains("too short")
    expect read_file("rule.svg") is none
    expect run_command("straight -o missing/rule.svg").exit_code == 1
  })
}

test "the warning goes by the chosen parts, and gives no size if none would fit" with scenarios {
  with_tool(() => {
    without_size: Text = "sliderule: parts were split to fit the paper\n"
    for case, (arguments, warning) in [
      ("circular -d 300 -p dial --paper a4", split_warning("--diameter of 239")),
      ("circular -d 526.001 -p cursor --paper a4", split_warning("--diameter of 526")),
      ("circular -d 526 -p cursor -p guide --paper a4", ""),
      ("straight -l 251.001 --paper a4", split_warning("--length of 251")),
      ("straight -p slide --paper 100x100", split_warning("--length of 54")),
      ("straight --paper 100x100", without_size),
      // A base that's small enough would leave nothing for the dial.
      ("circular --base L,K,A,S,T,D --dial C --paper 100x100", without_size),
      // Six scales need 100 mm, and five need 85.6 mm.
      ("circular --paper 116x200", split_warning("--diameter of 100")),
      ("circular --paper 115.999x200", without_size),
      ("circular --dial C,S --paper 102x200", split_warning("--diameter of 86")),
      ("circular --dial C,S --paper 101.9x200", without_size),
    ] {
      result = run_command("{arguments} -g 2 -o rule{case}")
      expect result.exit_code == 0 and result.stderr == warning
      expect result.stdout.contains(" 1/") == (warning != "")
    }
  })
}

test "copies and pieces don't repeat a warning" with scenarios {
  with_tool(() => {
    rule = "straight -c a=2,b=2,c=2,d=2"
    once = run_command(rule).stderr
    expect once.contains("no room")
    expect run_command("{rule} --paper letter --copies 3 -o rule").stderr
      == once + split_warning("--length of 233")
  })
}

test "a rule that's twice as large has the same ticks, twice as thick, and the same guide"
    with scenarios {
  with_tool(() => {
    expect run_command("straight --enlarge 2 -o double.svg") == CommandResult {}
    source = read_file("double.svg") else panic("it was saved")

    // The body is 560 by 180.8 mm.
    expect part_in(source, "body").contains(`class="cut" d="M-2 180.8L562 180.8"`)
    d = drawn_after(source, `<g class="scale D"`, "</g>")
    ticks = d.lines().filter(line => line.contains(`class="tick"`))
    expect ticks.size == 321 and ticks.all(line => line.contains(`stroke-width="0.3"`))
    expect ticks[0].contains("M30 -0.8L30 6.6") and ticks[1].contains("M530 -0.8L530 6.6")
    expect d.contains(`font-size="5.4" fill="#000">2<`)
    expect part_in(source, "guide") == part_in(run_command("straight").stdout, "guide")
  })
}

test "--enlarge 1 changes nothing" with scenarios {
  with_tool(() => {
    rule = each("straight", "circular")
    expect run_command("{rule} --enlarge 1") == run_command(rule)
  })
}

test "a wheel that's twice as large fits on A3, and takes the same fastener" with scenarios {
  with_tool(() => {
    expect run_command("circular --enlarge 2 --paper a3 -o demo.svg") == CommandResult {
      stdout: "demo-1.svg x1: base\ndemo-2.svg x1: dial, cursor, guide\nsheets: 2, portrait\n",
    }

    source = page("demo-1.svg") + page("demo-2.svg")
    for (name, edge, center) in [
      ("base", `cx="140" cy="140" r="140" `, `cx="140" cy="140"`),
      ("dial", `cx="94.8" cy="94.8" r="94.8" `, `cx="94.8" cy="94.8"`),
      ("cursor", `d="M30 0L30 164" `, `cx="12" cy="152"`),
    ] {
      expect part_in(source, name).contains("class=\"cut\" {edge}")
      expect part_in(source, name).contains("class=\"cut\" {center} r=\"1.5\" ")
    }
  })
}

test "an enlarged base is split at its new size, and 48 mm is too small to suggest" with scenarios {
  with_tool(() => {
    expect run_command("circular --enlarge 4 --part base --paper a4 -o wall") == CommandResult {
      stdout: List.filled_by(9, i => "wall-{i + 1}.svg x1: base {i + 1}/9\n").join("")
        + "sheets: 9, portrait\n",
      stderr: "sliderule: parts were split to fit the paper\n",
    }

    middle = page("wall-5.svg")
    expect middle.contains(`<rect x="0" y="0" width="193.333" height="193.333"/>`)
    expect middle.contains(`class="join" d="M5 -1L5 -2.6" stroke="#0a7a30" stroke-width="0.2"`)
    expect middle.contains(`font-size="2" fill="#777">base 5/9<`)
  })
}

test "the warning gives the size to ask for with the same --enlarge" with scenarios {
  with_tool(() => {
    wheel = "--base D --dial C --enlarge 2 --part base --part cursor --paper a4 -o two.svg"
    expect run_command("circular -d 120 {wheel}") == CommandResult {
      stdout: "two-1.svg x1: base 1/2\ntwo-2.svg x1: base 2/2, cursor\nsheets: 2, portrait\n",
      stderr: split_warning("--diameter of 97"),
    }

    // The pieces are 125 by 240 mm, and their frames take in 2 mm more at the base's own edges.
    expect page("two-1.svg").contains(`<rect x="-2" y="-2" width="127" height="244"/>`)
    expect page("two-2.svg").contains(`<rect x="0" y="-2" width="127" height="244"/>`)
    expect run_command("circular -d 97 {wheel}").stderr == ""

    rule = "--enlarge 2 -c none --paper a4"
    expect run_command("straight -l 111 {rule} -o split").stderr == split_warning("--length of 110")
    expect run_command("straight -l 110 {rule} -o whole").stderr == ""
  })
}

test "the warning gives no size if the rule would be refused at the one that fits" with scenarios {
  with_tool(() => {
    rule = "straight -g 1 --enlarge 6 -p slide --paper a3 -o s"
    expect refusal_of("{rule} -l 16").contains("the S scale is too short for that gap")
    expect run_command(rule) == CommandResult {
      stdout: List.filled_by(7, i => "s-{i + 1}.svg x1: slide {i + 1}/7\n").join("")
        + "sheets: 7, portrait\n",
      stderr: "sliderule: parts were split to fit the paper\n",
    }
  })
}

type Times = Int where 1 <= it <= 4
type Gap = Int where 1 <= it <= 6
type PaperEdge = Int where 100 <= it <= 200
type PartChoice = Int where 0 <= it <= 3

test "a size that the warning suggests is accepted, and the chosen parts then fit whole" (
  is_round: Bool,
  scales: (Scale, Scale),
  gap: Gap,
  times: Times,
  choice: PartChoice,
  edges: (PaperEdge, PaperEdge),
) with scenarios {
  with_tool(() => {
    (shape, parts) = if is_round {
      ("circular -d 150 --base {scales.0} --dial {scales.1}", ["base", "dial", "cursor"])
    } else {
      ("straight --top none --bottom {scales.0} --slide {scales.1}", ["body", "slide", "cursor"])
    }

    part: Text = if choice < parts.size { "-p {parts[choice]}" } else { "" }
    rule = "{shape} -g {gap} -c none --enlarge {times} {part} --paper {edges.0}x{edges.1}"
    advice = run_command("{rule} -o split").stderr.cut_text("whole at a ").1 else return
    [option, "of", size, "mm"] = advice.words().list() else panic("it's an option and a size")
    result = run_command("{rule} {option} {size} -o whole")
    expect result.exit_code == 0 and result.stderr == "" and not result.stdout.contains(" 1/")
  })
}

test "enlarging doesn't save a rule from a refusal, or a constant from being left off"
    with scenarios {
  with_tool(() => {
    expect refusal_of("circular -d 99.9 --enlarge 2 -o small.svg").contains("at least 100 mm")
    expect read_file("small.svg") is none
    for rule in ["straight -l 1", "straight -g 20", "straight -l 40 -c pi"] {
      warnings = run_command(rule).stderr
      expect warnings != "" and run_command("{rule} --enlarge 10").stderr == warnings
    }
  })
}

test "a bad --enlarge is refused by name, as is one that makes a rule over 10 m" with scenarios {
  with_tool(() => {
    for (arguments, words) in [
      ("straight --enlarge 1.5", "--enlarge"),
      ("straight --enlarge 0", "--enlarge: has to be from 1 to 10"),
      ("circular --enlarge -2", "--enlarge: has to be from 1 to 10"),
      ("circular --enlarge 11", "--enlarge: has to be from 1 to 10"),
      ("ticks C --enlarge 2", "--enlarge"),
      ("straight -l 2501 --enlarge 4", "--enlarge takes the length over 10000 mm"),
      ("circular -d 3333.334 --enlarge 3 --paper a4", "--enlarge takes the diameter over 10000 mm"),
    ] {
      expect refusal_of("{arguments} -o rule.svg").contains(words)
      expect read_file("rule.svg") is none and read_file("rule-1.svg") is none
    }

    for rule in ["straight -l 2500 --enlarge 4", "circular -d 1000 --enlarge 10"] {
      expect run_command("{rule} -g 20 -p cursor -o rule.svg") == CommandResult {}
    }
  })
}
