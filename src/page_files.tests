// The names of the pages' files, and the warning of old pages that have such names.
import server/scenarios { CommandResult, read_file, run_command, write_file }
import ./main { with_tool }
import ./printed { page, split_warning }

test "pages are listed with their folder as it was given, and no other file is touched"
    with scenarios {
  with_tool(() => {
    for name in ["rule.v2", "rule.v2-1.svg", "rule.v2-2.svg"] { write_file(name, "old") }
    expect run_command("straight -p guide --paper a4 -o ./rule.v2").stdout
      == "./rule.v2-1.svg x1: guide\nsheets: 1, portrait\n"
    expect page("rule.v2-1.svg").contains(`id="guide"`)
    expect run_command("straight -p guide --paper a4 -o ././other").stdout
      .starts_with("././other-1.svg x1")
    expect read_file("rule.v2") == "old" and read_file("rule.v2-2.svg") == "old"

    failed = run_command("straight -p guide --paper a4 -o missing/rule")
    expect failed.exit_code == 1 and failed.stdout == "" and failed.stderr.contains("rule-1.svg")
  })
}

test "pages keep an ending that isn't .svg in their names" with scenarios {
  with_tool(() => {
    expect run_command("circular -d 300 -p dial --paper A4 -o dial.v2") == CommandResult {
      stdout: "dial.v2-1.svg x1: dial 1/2\ndial.v2-2.svg x1: dial 2/2\nsheets: 2, portrait\n",
      stderr: split_warning("--diameter of 239"),
    }

    expect page("dial.v2-2.svg").contains(">dial 2/2<")
  })
}

fn old_pages_warning(names: Str) -> Text {
  "sliderule: already there, and not part of this rule: {names}\n"
}

test "old pages that come after the new ones are named in one warning, and left as they are"
    with scenarios {
  with_tool(() => {
    for number in [1, 2, 4, 100] { write_file("out/rule-{number}.svg", "old") }
    expect run_command("straight -l 233 --paper letter -o out/rule.svg") == CommandResult {
      stdout: "out/rule-1.svg x1: body, slide, cursor, straps, guide\nsheets: 1, landscape\n",
      stderr: old_pages_warning("out/rule-2.svg, out/rule-4.svg, out/rule-100.svg"),
    }

    expect page("out/rule-1.svg").contains(">Page 1 of 1<")
    for number in [2, 4, 100] { expect read_file("out/rule-{number}.svg") == "old" }
  })
}

test "a name that's only like a later page's gets no warning" with scenarios {
  with_tool(() => {
    others = ["rule.svg", "rule-02.svg", "rule-101.svg", "ruler-2.svg"]
    for name in others { write_file(name, "old") }
    write_file("rule-1.svg", "old")
    expect run_command("straight --paper a4 -o rule.svg") == CommandResult {
      stdout: "rule-1.svg x1: body, slide, cursor, straps, guide\nsheets: 1, landscape\n",
    }

    expect page("rule-1.svg").contains(">Page 1 of 1<")
    for name in others { expect read_file(name) == "old" }
  })
}

type PageNumber = Int where 0 <= it <= 102
type Decimeters = Int where 1 <= it <= 6

test "each page in the folder is either listed, or is warned of and unchanged" (
  earlier: List<PageNumber>,
  length: Decimeters,
) with scenarios {
  with_tool(() => {
    write_file("my rules/notes.txt", "so that the folder is there")
    for number in earlier { write_file("my rules/r-{number}.svg", "old") }
    rule = "straight -l {100 * length} -g 2 -c none --top none --bottom D --slide C -p slide"
    result = run_command("{rule} --paper 100x100 --copies 2 -o './my rules/r'")
    expect result.exit_code == 0

    var strays = List<Text>()
    for number in 0..=102 {
      name = "./my rules/r-{number}.svg"
      if result.stdout.contains("{name} x") {
        expect page("my rules/r-{number}.svg").contains(">Page {number} of")
      } else {
        expect (read_file("my rules/r-{number}.svg") == "old") == earlier.has(number)
        if earlier.has(number) and 1 <= number <= 100 { strays.push(name) }
      }
    }

    expect result.stderr
      == split_warning("--length of 54")
        + if strays.is_empty() { "" } else { old_pages_warning(strays.join(", ")) }
  })
}
