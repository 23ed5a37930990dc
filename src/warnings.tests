// The warning that parts were split, and the size that it suggests.
import server/scenarios { CommandResult, run_command }
import ./main { refusal_of, with_tool }
import ./printed { page, split_warning }

test "the warning goes by the chosen parts, and gives no size if none would fit" with scenarios {
  with_tool(() => {
    without_size: Text = "sliderule: parts were split to fit the paper\n"
    for case, (arguments, warning) in [
      ("circular -d 300 -p dial --paper a4", split_warning("--diameter of 239")),
      ("circular -d 526.001 -p cursor --paper a4", split_warning("--diameter of 526")),
      ("circular -d 526 -p cursor -p guide --paper a4", ""),
      ("straight -l 251.001 --paper a4", split_warning("--length of 251")),
      ("straight -p slide --paper 100x100", split_warning("--length of 54")),
      ("straight --paper 100x100", without_size),
      // A base that's small enough would leave nothing for the dial.
      ("circular --base L,K,A,S,T,D --dial C --paper 100x100", without_size),
      // Six scales need 100 mm, and five need 85.6 mm.
      ("circular --paper 116x200", split_warning("--diameter of 100")),
      ("circular --paper 115.999x200", without_size),
      ("circular --dial C,S --paper 102x200", split_warning("--diameter of 86")),
      ("circular --dial C,S --paper 101.9x200", without_size),
    ] {
      result = run_command("{arguments} -g 2 -o rule{case}")
      expect result.exit_code == 0 and result.stderr == warning
      expect result.stdout.contains(" 1/") == (warning != "")
    }
  })
}

test "the warning gives the size to ask for with the same --enlarge" with scenarios {
  with_tool(() => {
    wheel = "--base D --dial C --enlarge 2 --part base --part cursor --paper a4 -o two.svg"
    expect run_command("circular -d 120 {wheel}") == CommandResult {
      stdout: "two-1.svg x1: base 1/2\ntwo-2.svg x1: base 2/2, cursor\nsheets: 2, portrait\n",
      stderr: split_warning("--diameter of 97"),
    }

    // The pieces are 125 by 240 mm, and their frames take in 2 mm more at the base's own edges.
    expect page("two-1.svg").contains(`<rect x="-2" y="-2" width="127" height="244"/>`)
    expect page("two-2.svg").contains(`<rect x="0" y="-2" width="127" height="244"/>`)
    expect run_command("circular -d 97 {wheel}").stderr == ""

    rule = "--enlarge 2 -c none --paper a4"
    expect run_command("straight -l 111 {rule} -o split").stderr == split_warning("--length of 110")
    expect run_command("straight -l 110 {rule} -o whole").stderr == ""
  })
}

test "the warning gives no size if the rule would be refused at the one that fits" with scenarios {
  with_tool(() => {
    rule = "straight -g 1 --enlarge 6 -p slide --paper a3 -o s"
    expect refusal_of("{rule} -l 16").contains("the S scale is too short for that gap")
    expect run_command(rule) == CommandResult {
      stdout: List.filled_by(7, i => "s-{i + 1}.svg x1: slide {i + 1}/7\n").join("")
        + "sheets: 7, portrait\n",
      stderr: "sliderule: parts were split to fit the paper\n",
    }
  })
}

type Times = Int where 1 <= it <= 4
type Gap = Int where 1 <= it <= 6
type PaperEdge = Int where 100 <= it <= 200
type PartChoice = Int where 0 <= it <= 3

test "a size that the warning suggests is accepted, and the chosen parts then fit whole" (
  is_round: Bool,
  scales: (Scale, Scale),
  gap: Gap,
  times: Times,
  choice: PartChoice,
  edges: (PaperEdge, PaperEdge),
) with scenarios {
  with_tool(() => {
    (shape, parts) = if is_round {
      ("circular -d 150 --base {scales.0} --dial {scales.1}", ["base", "dial", "cursor"])
    } else {
      ("straight --top none --bottom {scales.0} --slide {scales.1}", ["body", "slide", "cursor"])
    }

    part: Text = if choice < parts.size { "-p {parts[choice]}" } else { "" }
    rule = "{shape} -g {gap} -c none --enlarge {times} {part} --paper {edges.0}x{edges.1}"
    advice = run_command("{rule} -o split").stderr.cut_text("whole at a ").1 else return
    [option, "of", size, "mm"] = advice.words().list() else panic("it's an option and a size")
    result = run_command("{rule} {option} {size} -o whole")
    expect result.exit_code == 0 and result.stderr == "" and not result.stdout.contains(" 1/")
  })
}

test "copies and pieces don't repeat a warning" with scenarios {
  with_tool(() => {
    rule = "straight -c a=2,b=2,c=2,d=2"
    once = run_command(rule).stderr
    expect once.contains("no room")
    expect run_command("{rule} --paper letter --copies 3 -o rule").stderr
      == once + split_warning("--length of 233")
  })
}
