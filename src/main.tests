// The command as a whole. Tests of one subject are beside its module, and use these helpers too.
import server/scenarios { CommandResult, read_file, run_command, write_file }
import ./printed { drawn_after, page, part_in, prose_in, split_warning }
import ./scales { Scale }

// Runs a scene in which commands start the real main, on a simulated machine.
pub fn with_tool(scene: fn()) { scenarios.run(main, autostart: false, scene) }

// What the command says when it refuses a command line.
pub fn refusal_of(arguments: Str) -> Text {
  result = run_command(arguments)
  expect result.exit_code == 2 and result.stdout == ""
  result.stderr
}

test "an unknown command is refused" with scenarios {
  with_tool(() => { expect run_command("abacus").exit_code == 2 })
}

test "straight prints an SVG at its true size, or saves the same one" with scenarios {
  with_tool(() => {
    printed = run_command("straight --length 100 --top none --slide c --bottom D").stdout
    expect printed.contains(`width="140mm" height="122.3mm" viewBox="0 0 140 122.3"`)
    expect run_command("straight -l 100 --top none --slide c --bottom D -o rule.svg")
      == CommandResult {}
    expect read_file("rule.svg") == printed
  })
}

test "a refused rule saves nothing, and a file that can't be saved is reported" with scenarios {
  with_tool(() => {
    expect refusal_of("straight --length 1 -o rule.svg").contains("too short")
    expect read_file("rule.svg") is none
    expect run_command("straight -o missing/rule.svg").exit_code == 1
  })
}

test "a class set of the usual rule is one file, to print many times" with scenarios {
  with_tool(() => {
    expect run_command("straight --paper a4 --copies 30 -o class.svg") == CommandResult {
      stdout: "class-1.svg x30: body, slide, cursor, straps, guide\nsheets: 30, landscape\n",
    }

    source = page("class-1.svg")
    expect source.contains(`width="297mm" height="210mm" viewBox="0 0 297 210"`)
    expect source.contains(`<g id="body" transform="translate(8 8)">`)
    expect source.contains(`<g id="slide" transform="translate(8 104.4)">`)
    expect source.contains(">Page 1 of 1<") and not source.contains("join")
    expect read_file("class.svg") is none and read_file("class-2.svg") is none
  })
}

test "a page tells a browser its paper and that it needs no margins, and a plain sheet doesn't"
    with scenarios {
  with_tool(() => {
    expect run_command("straight --paper a4 -o class.svg") == CommandResult {
      stdout: "class-1.svg x1: body, slide, cursor, straps, guide\nsheets: 1, landscape\n",
    }

    expect page("class-1.svg").contains(`<style>@page { size: 297mm 210mm; margin: 0 }</style>`)
    expect not run_command("straight").stdout.contains("<style")
  })
}

test "the usual rule is split for US Letter" with scenarios {
  with_tool(() => {
    result = run_command("straight --paper letter -o rule.svg")
    expect result.stderr == split_warning("--length of 233")
    expect result.exit_code == 0 and result.stdout == """
      rule-1.svg x1: body 1/2, body 2/2, slide 1/2
      rule-2.svg x1: slide 2/2, cursor, straps, guide
      sheets: 2, portrait

      """

    (first, second) = (page("rule-1.svg"), page("rule-2.svg"))
    expect (first + second).count(`width="215.9mm" height="279.4mm"`) == 2
    expect first.contains(`class="join" d="M140 -1L`) and second.contains(`class="join" d="M5 -1L`)
    expect second.contains("translate(-135 0)") and second.contains(">Page 2 of 2<")

    // On C, CI and D, π is in the overlap.
    expect (first + second).count(">π<") == 5 + 3
    expect prose_in(second).contains(
      "First join the pieces: cut one through its join marks, and glue it on its neighbor with the marks together. Cut along"
    )
  })
}

test "a class set of small wheels goes two to a page" with scenarios {
  with_tool(() => {
    result = run_command("circular -d 100 --paper a4 --copies 25 -o wheel.svg")
    expect result.exit_code == 0 and result.stderr == "" and result.stdout == """
      wheel-1.svg x12: base, dial, cursor, guide, base, dial, cursor, guide
      wheel-2.svg x1: base, dial, cursor, guide
      sheets: 13, portrait

      """

    source = page("wheel-1.svg")
    expect source.count(`<circle class="cut" cx="50" cy="50" r="50" `) == 2
    expect source.contains(">Page 1 of 2<") and not source.contains("First join")
    expect prose_in(source).count("If you reach or pass 1 on D") == 2
  })
}

test "a large wheel is split both ways" with scenarios {
  with_tool(() => {
    result = run_command("circular -d 300 --paper a4 -o big.svg")
    expect result.stderr == split_warning("--diameter of 194")
    expect result.exit_code == 0 and result.stdout == """
      big-1.svg x1: base 1/4
      big-2.svg x1: base 2/4
      big-3.svg x1: base 3/4
      big-4.svg x1: base 4/4
      big-5.svg x1: dial 1/2
      big-6.svg x1: dial 2/2, cursor, guide
      sheets: 6, portrait

      """

    // A frame is 2 mm larger than its piece at each of the part's own edges.
    expect page("big-2.svg").contains(`<rect x="0" y="-2" width="157" height="157"/>`)
    expect page("big-2.svg").contains("translate(-145 0)")
    expect page("big-5.svg").contains(`<rect x="-2" y="-2" width="134.4" height="258.8"/>`)
  })
}

test "a meter-long rule takes four sheets of A4" with scenarios {
  with_tool(() => {
    result = run_command("straight -l 1000 --paper a4 -o wall")
    expect result.stderr == split_warning("--length of 251")
    expect result.exit_code == 0 and result.stdout == """
      wall-1.svg x1: body 1/4, body 2/4
      wall-2.svg x1: body 3/4, body 4/4
      wall-3.svg x1: slide 1/4, slide 2/4, slide 3/4
      wall-4.svg x1: slide 4/4, cursor, straps, guide
      sheets: 4, landscape

      """

    body = page("wall-1.svg") + page("wall-2.svg")
    expect body.count(`class="join" d="M260 -1L`) == 3 and body.count(`class="join" d="M5 -1L`) == 3
    for join in [260, 515, 770] { expect body.contains("translate(-{join - 5} 0)") }
  })
}

test "spare slides that fill the room exactly aren't split" with scenarios {
  with_tool(() => {
    expect run_command("straight -l 251 --part slide --paper 297x210 --copies 7 -o spare.svg")
      == CommandResult {
        stdout: "spare-1.svg x2: slide, slide, slide\nspare-2.svg x1: slide\nsheets: 3, landscape\n",
      }

    expect page("spare-1.svg").count(`id="slide`) == 3
      and page("spare-2.svg").count(`id="slide`) == 1
  })
}

test "pages keep an ending that isn't .svg in their names" with scenarios {
  with_tool(() => {
    expect run_command("circular -d 300 -p dial --paper A4 -o dial.v2") == CommandResult {
      stdout: "dial.v2-1.svg x1: dial 1/2\ndial.v2-2.svg x1: dial 2/2\nsheets: 2, portrait\n",
      stderr: split_warning("--diameter of 239"),
    }

    expect page("dial.v2-2.svg").contains(">dial 2/2<")
  })
}

test "no page is saved for an unknown part, or in a missing folder" with scenarios {
  with_tool(() => {
    expect refusal_of("circular -p slide --paper a4 -o wheel.svg")
      .contains("base, dial, cursor, guide")
    failed = run_command("straight --paper a4 -o missing/rule.svg")
    expect failed.exit_code == 1 and failed.stdout == "" and failed.stderr.contains("rule-1.svg")
    expect read_file("wheel-1.svg") is none and read_file("missing/rule-1.svg") is none
  })
}

test "a bad or missing option for paper is refused by name, as are too many pages" with scenarios {
  with_tool(() => {
    for (arguments, words) in [
      ("straight --copies 30 -o class.svg", "--copies needs --paper"),
      ("circular --copies 1 -o class.svg", "--copies needs --paper"),
      ("straight --paper a4", "--paper needs -o"),
      ("straight --paper a4 -o class/", "--paper needs -o"),
      ("circular --paper a4 -o .", "--paper needs -o"),
      ("straight --paper 99x297 -o class.svg", "--paper has to be"),
      ("straight --paper a4 --copies 0 -o class.svg", "--copies: has to be from 1 to 200"),
      ("circular --paper a4 --copies 201 -o class.svg", "--copies: has to be from 1 to 200"),
      ("ticks C --paper a4 -o class.svg", "--paper"),
      ("circular -d 3000 --paper a4 -o class.svg", "too many pages"),
    ] {
      expect refusal_of(arguments).contains(words)
      expect read_file("class.svg") is none and read_file("class-1.svg") is none
    }
  })
}

test "pages are listed with their folder as it was given, and no other file is touched"
    with scenarios {
  with_tool(() => {
    for name in ["rule.v2", "rule.v2-1.svg", "rule.v2-2.svg"] { write_file(name, "old") }
    expect run_command("straight -p guide --paper a4 -o ./rule.v2").stdout
      == "./rule.v2-1.svg x1: guide\nsheets: 1, portrait\n"
    expect page("rule.v2-1.svg").contains(`id="guide"`)
    expect run_command("straight -p guide --paper a4 -o ././other").stdout
      .starts_with("././other-1.svg x1")
    expect read_file("rule.v2") == "old" and read_file("rule.v2-2.svg") == "old"

    failed = run_command("straight -p guide --paper a4 -o missing/rule")
    expect failed.exit_code == 1 and failed.stdout == "" and failed.stderr.contains("rule-1.svg")
  })
}

fn old_pages_warning(names: Str) -> Text {
  "sliderule: already there, and not part of this rule: {names}\n"
}

test "old pages that come after the new ones are named in one warning, and left as they are"
    with scenarios {
  with_tool(() => {
    for number in [1, 2, 4, 100] { write_file("out/rule-{number}.svg", "old") }
    expect run_command("straight -l 233 --paper letter -o out/rule.svg") == CommandResult {
      stdout: "out/rule-1.svg x1: body, slide, cursor, straps, guide\nsheets: 1, landscape\n",
      stderr: old_pages_warning("out/rule-2.svg, out/rule-4.svg, out/rule-100.svg"),
    }

    expect page("out/rule-1.svg").contains(">Page 1 of 1<")
    for number in [2, 4, 100] { expect read_file("out/rule-{number}.svg") == "old" }
  })
}

test "a name that's only like a later page's gets no warning" with scenarios {
  with_tool(() => {
    others = ["rule.svg", "rule-02.svg", "rule-101.svg", "ruler-2.svg"]
    for name in others { write_file(name, "old") }
    write_file("rule-1.svg", "old")
    expect run_command("straight --paper a4 -o rule.svg") == CommandResult {
      stdout: "rule-1.svg x1: body, slide, cursor, straps, guide\nsheets: 1, landscape\n",
    }

    expect page("rule-1.svg").contains(">Page 1 of 1<")
    for name in others { expect read_file(name) == "old" }
  })
}

type PageNumber = Int where 0 <= it <= 102
type Decimeters = Int where 1 <= it <= 6

test "each page in the folder is either listed, or is warned of and unchanged" (
  earlier: List<PageNumber>,
  length: Decimeters,
) with scenarios {
  with_tool(() => {
    write_file("my rules/notes.txt", "so that the folder is there")
    for number in earlier { write_file("my rules/r-{number}.svg", "old") }
    rule = "straight -l {100 * length} -g 2 -c none --top none --bottom D --slide C -p slide"
    result = run_command("{rule} --paper 100x100 --copies 2 -o './my rules/r'")
    expect result.exit_code == 0

    var strays = List<Text>()
    for number in 0..=102 {
      name = "./my rules/r-{number}.svg"
      if result.stdout.contains("{name} x") {
        expect page("my rules/r-{number}.svg").contains(">Page {number} of")
      } else {
        expect (read_file("my rules/r-{number}.svg") == "old") == earlier.has(number)
        if earlier.has(number) and 1 <= number <= 100 { strays.push(name) }
      }
    }

    expect result.stderr
      == split_warning("--length of 54")
        + if strays.is_empty() { "" } else { old_pages_warning(strays.join(", ")) }
  })
}

test "the warning goes by the chosen parts, and gives no size if none would fit" with scenarios {
  with_tool(() => {
    without_size: Text = "sliderule: parts were split to fit the paper\n"
    for case, (arguments, warning) in [
      ("circular -d 300 -p dial --paper a4", split_warning("--diameter of 239")),
      ("circular -d 526.001 -p cursor --paper a4", split_warning("--diameter of 526")),
      ("circular -d 526 -p cursor -p guide --paper a4", ""),
      ("straight -l 251.001 --paper a4", split_warning("--length of 251")),
      ("straight -p slide --paper 100x100", split_warning("--length of 54")),
      ("straight --paper 100x100", without_size),
      // A base that's small enough would leave nothing for the dial.
      ("circular --base L,K,A,S,T,D --dial C --paper 100x100", without_size),
      // Six scales need 100 mm, and five need 85.6 mm.
      ("circular --paper 116x200", split_warning("--diameter of 100")),
      ("circular --paper 115.999x200", without_size),
      ("circular --dial C,S --paper 102x200", split_warning("--diameter of 86")),
      ("circular --dial C,S --paper 101.9x200", without_size),
    ] {
      result = run_command("{arguments} -g 2 -o rule{case}")
      expect result.exit_code == 0 and result.stderr == warning
      expect result.stdout.contains(" 1/") == (warning != "")
    }
  })
}

test "copies and pieces don't repeat a warning" with scenarios {
  with_tool(() => {
    rule = "straight -c a=2,b=2,c=2,d=2"
    once = run_command(rule).stderr
    expect once.contains("no room")
    expect run_command("{rule} --paper letter --copies 3 -o rule").stderr
      == once + split_warning("--length of 233")
  })
}

test "a rule that's twice as large has the same ticks, twice as thick, and the same guide"
    with scenarios {
  with_tool(() => {
    expect run_command("straight --enlarge 2 -o double.svg") == CommandResult {}
    source = read_file("double.svg") else panic("it was saved")

    // The body is 560 by 180.8 mm.
    expect part_in(source, "body").contains(`class="cut" d="M-2 180.8L562 180.8"`)
    d = drawn_after(source, `<g class="scale D"`, "</g>")
    ticks = d.lines().filter(line => line.contains(`class="tick"`))
    expect ticks.size == 321 and ticks.all(line => line.contains(`stroke-width="0.3"`))
    expect ticks[0].contains("M30 -0.8L30 6.6") and ticks[1].contains("M530 -0.8L530 6.6")
    expect d.contains(`font-size="5.4" fill="#000">2<`)
    expect part_in(source, "guide") == part_in(run_command("straight").stdout, "guide")
  })
}

test "--enlarge 1 changes nothing" with scenarios {
  with_tool(() => {
    rule = each("straight", "circular")
    expect run_command("{rule} --enlarge 1") == run_command(rule)
  })
}

test "a wheel that's twice as large fits on A3, and takes the same fastener" with scenarios {
  with_tool(() => {
    expect run_command("circular --enlarge 2 --paper a3 -o demo.svg") == CommandResult {
      stdout: "demo-1.svg x1: base\ndemo-2.svg x1: dial, cursor, guide\nsheets: 2, portrait\n",
    }

    source = page("demo-1.svg") + page("demo-2.svg")
    for (name, edge, center) in [
      ("base", `cx="140" cy="140" r="140" `, `cx="140" cy="140"`),
      ("dial", `cx="94.8" cy="94.8" r="94.8" `, `cx="94.8" cy="94.8"`),
      ("cursor", `d="M30 0L30 164" `, `cx="12" cy="152"`),
    ] {
      expect part_in(source, name).contains("class=\"cut\" {edge}")
      expect part_in(source, name).contains("class=\"cut\" {center} r=\"1.5\" ")
    }
  })
}

test "an enlarged base is split at its new size, and 48 mm is too small to suggest" with scenarios {
  with_tool(() => {
    expect run_command("circular --enlarge 4 --part base --paper a4 -o wall") == CommandResult {
      stdout: List.filled_by(9, i => "wall-{i + 1}.svg x1: base {i + 1}/9\n").join("")
        + "sheets: 9, portrait\n",
      stderr: "sliderule: parts were split to fit the paper\n",
    }

    middle = page("wall-5.svg")
    expect middle.contains(`<rect x="0" y="0" width="193.333" height="193.333"/>`)
    expect middle.contains(`class="join" d="M5 -1L5 -2.6" stroke="#0a7a30" stroke-width="0.2"`)
    expect middle.contains(`font-size="2" fill="#777">base 5/9<`)
  })
}

test "the warning gives the size to ask for with the same --enlarge" with scenarios {
  with_tool(() => {
    wheel = "--base D --dial C --enlarge 2 --part base --part cursor --paper a4 -o two.svg"
    expect run_command("circular -d 120 {wheel}") == CommandResult {
      stdout: "two-1.svg x1: base 1/2\ntwo-2.svg x1: base 2/2, cursor\nsheets: 2, portrait\n",
      stderr: split_warning("--diameter of 97"),
    }

    // The pieces are 125 by 240 mm, and their frames take in 2 mm more at the base's own edges.
    expect page("two-1.svg").contains(`<rect x="-2" y="-2" width="127" height="244"/>`)
    expect page("two-2.svg").contains(`<rect x="0" y="-2" width="127" height="244"/>`)
    expect run_command("circular -d 97 {wheel}").stderr == ""

    rule = "--enlarge 2 -c none --paper a4"
    expect run_command("straight -l 111 {rule} -o split").stderr == split_warning("--length of 110")
    expect run_command("straight -l 110 {rule} -o whole").stderr == ""
  })
}

test "the warning gives no size if the rule would be refused at the one that fits" with scenarios {
  with_tool(() => {
    rule = "straight -g 1 --enlarge 6 -p slide --paper a3 -o s"
    expect refusal_of("{rule} -l 16").contains("the S scale is too short for that gap")
    expect run_command(rule) == CommandResult {
      stdout: List.filled_by(7, i => "s-{i + 1}.svg x1: slide {i + 1}/7\n").join("")
        + "sheets: 7, portrait\n",
      stderr: "sliderule: parts were split to fit the paper\n",
    }
  })
}

type Times = Int where 1 <= it <= 4
type Gap = Int where 1 <= it <= 6
type PaperEdge = Int where 100 <= it <= 200
type PartChoice = Int where 0 <= it <= 3

test "a size that the warning suggests is accepted, and the chosen parts then fit whole" (
  is_round: Bool,
  scales: (Scale, Scale),
  gap: Gap,
  times: Times,
  choice: PartChoice,
  edges: (PaperEdge, PaperEdge),
) with scenarios {
  with_tool(() => {
    (shape, parts) = if is_round {
      ("circular -d 150 --base {scales.0} --dial {scales.1}", ["base", "dial", "cursor"])
    } else {
      ("straight --top none --bottom {scales.0} --slide {scales.1}", ["body", "slide", "cursor"])
    }

    part: Text = if choice < parts.size { "-p {parts[choice]}" } else { "" }
    rule = "{shape} -g {gap} -c none --enlarge {times} {part} --paper {edges.0}x{edges.1}"
    advice = run_command("{rule} -o split").stderr.cut_text("whole at a ").1 else return
    [option, "of", size, "mm"] = advice.words().list() else panic("it's an option and a size")
    result = run_command("{rule} {option} {size} -o whole")
    expect result.exit_code == 0 and result.stderr == "" and not result.stdout.contains(" 1/")
  })
}

test "enlarging doesn't save a rule from a refusal, or a constant from being left off"
    with scenarios {
  with_tool(() => {
    expect refusal_of("circular -d 99.9 --enlarge 2 -o small.svg").contains("at least 100 mm")
    expect read_file("small.svg") is none
    for rule in ["straight -l 1", "straight -g 20", "straight -l 40 -c pi"] {
      warnings = run_command(rule).stderr
      expect warnings != "" and run_command("{rule} --enlarge 10").stderr == warnings
    }
  })
}

test "a bad --enlarge is refused by name, as is one that makes a rule over 10 m" with scenarios {
  with_tool(() => {
    for (arguments, words) in [
      ("straight --enlarge 1.5", "--enlarge"),
      ("straight --enlarge 0", "--enlarge: has to be from 1 to 10"),
      ("circular --enlarge -2", "--enlarge: has to be from 1 to 10"),
      ("circular --enlarge 11", "--enlarge: has to be from 1 to 10"),
      ("ticks C --enlarge 2", "--enlarge"),
      ("straight -l 2501 --enlarge 4", "--enlarge takes the length over 10000 mm"),
      ("circular -d 3333.334 --enlarge 3 --paper a4", "--enlarge takes the diameter over 10000 mm"),
    ] {
      expect refusal_of("{arguments} -o rule.svg").contains(words)
      expect read_file("rule.svg") is none and read_file("rule-1.svg") is none
    }

    for rule in ["straight -l 2500 --enlarge 4", "circular -d 1000 --enlarge 10"] {
      expect run_command("{rule} -g 20 -p cursor -o rule.svg") == CommandResult {}
    }
  })
}
