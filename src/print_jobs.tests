// Class sets and large rules on real paper, through the command.
import server/scenarios { CommandResult, read_file, run_command }
import ./main { refusal_of, with_tool }
import ./printed { page, prose_in, split_warning }

test "a class set of the usual rule is one file, to print many times" with scenarios {
  with_tool(() => {
    expect run_command("straight --paper a4 --copies 30 -o class.svg") == CommandResult {
      stdout: "class-1.svg x30: body, slide, cursor, straps, guide\nsheets: 30, landscape\n",
    }

    source = page("class-1.svg")
    expect source.contains(`width="297mm" height="210mm" viewBox="0 0 297 210"`)
    expect source.contains(`<g id="body" transform="translate(8 8)">`)
    expect source.contains(`<g id="slide" transform="translate(8 104.4)">`)
    expect source.contains(">Page 1 of 1<") and not source.contains("join")
    expect read_file("class.svg") is none and read_file("class-2.svg") is none
  })
}

test "a class set of small wheels goes two to a page" with scenarios {
  with_tool(() => {
    result = run_command("circular -d 100 --paper a4 --copies 25 -o wheel.svg")
    expect result.exit_code == 0 and result.stderr == "" and result.stdout == """
      wheel-1.svg x12: base, dial, cursor, guide, base, dial, cursor, guide
      wheel-2.svg x1: base, dial, cursor, guide
      sheets: 13, portrait

      """

    source = page("wheel-1.svg")
    expect source.count(`<circle class="cut" cx="50" cy="50" r="50" `) == 2
    expect source.contains(">Page 1 of 2<") and not source.contains("First join")
    expect prose_in(source).count("If you reach or pass 1 on D") == 2
  })
}

test "spare slides that fill the room exactly aren't split" with scenarios {
  with_tool(() => {
    expect run_command("straight -l 251 --part slide --paper 297x210 --copies 7 -o spare.svg")
      == CommandResult {
        stdout: "spare-1.svg x2: slide, slide, slide\nspare-2.svg x1: slide\nsheets: 3, landscape\n",
      }

    expect page("spare-1.svg").count(`id="slide`) == 3
      and page("spare-2.svg").count(`id="slide`) == 1
  })
}

test "a page tells a browser its paper and that it needs no margins, and a plain sheet doesn't"
    with scenarios {
  with_tool(() => {
    expect run_command("straight --paper a4 -o class.svg") == CommandResult {
      stdout: "class-1.svg x1: body, slide, cursor, straps, guide\nsheets: 1, landscape\n",
    }

    expect page("class-1.svg").contains(`<style>@page { size: 297mm 210mm; margin: 0 }</style>`)
    expect not run_command("straight").stdout.contains("<style")
  })
}

test "the usual rule is split for US Letter" with scenarios {
  with_tool(() => {
    result = run_command("straight --paper letter -o rule.svg")
    expect result.stderr == split_warning("--length of 233")
    expect result.exit_code == 0 and result.stdout == """
      rule-1.svg x1: body 1/2, body 2/2, slide 1/2
      rule-2.svg x1: slide 2/2, cursor, straps, guide
      sheets: 2, portrait

      """

    (first, second) = (page("rule-1.svg"), page("rule-2.svg"))
    expect (first + second).count(`width="215.9mm" height="279.4mm"`) == 2
    expect first.contains(`class="join" d="M140 -1L`) and second.contains(`class="join" d="M5 -1L`)
    expect second.contains("translate(-135 0)") and second.contains(">Page 2 of 2<")

    // On C, CI and D, π is in the overlap.
    expect (first + second).count(">π<") == 5 + 3
    expect prose_in(second).contains(
      "First join the pieces: cut one through its join marks, and glue it on its neighbor with the marks together. Cut along"
    )
  })
}

test "a large wheel is split both ways" with scenarios {
  with_tool(() => {
    result = run_command("circular -d 300 --paper a4 -o big.svg")
    expect result.stderr == split_warning("--diameter of 194")
    expect result.exit_code == 0 and result.stdout == """
      big-1.svg x1: base 1/4
      big-2.svg x1: base 2/4
      big-3.svg x1: base 3/4
      big-4.svg x1: base 4/4
      big-5.svg x1: dial 1/2
      big-6.svg x1: dial 2/2, cursor, guide
      sheets: 6, portrait

      """

    // A frame is 2 mm larger than its piece at each of the part's own edges.
    expect page("big-2.svg").contains(`<rect x="0" y="-2" width="157" height="157"/>`)
    expect page("big-2.svg").contains("translate(-145 0)")
    expect page("big-5.svg").contains(`<rect x="-2" y="-2" width="134.4" height="258.8"/>`)
  })
}

test "a meter-long rule takes four sheets of A4" with scenarios {
  with_tool(() => {
    result = run_command("straight -l 1000 --paper a4 -o wall")
    expect result.stderr == split_warning("--length of 251")
    expect result.exit_code == 0 and result.stdout == """
      wall-1.svg x1: body 1/4, body 2/4
      wall-2.svg x1: body 3/4, body 4/4
      wall-3.svg x1: slide 1/4, slide 2/4, slide 3/4
      wall-4.svg x1: slide 4/4, cursor, straps, guide
      sheets: 4, landscape

      """

    body = page("wall-1.svg") + page("wall-2.svg")
    expect body.count(`class="join" d="M260 -1L`) == 3 and body.count(`class="join" d="M5 -1L`) == 3
    for join in [260, 515, 770] { expect body.contains("translate(-{join - 5} 0)") }
  })
}

test "a bad or missing option for paper is refused by name, as are too many pages" with scenarios {
  with_tool(() => {
    for (arguments, words) in [
      ("straight --copies 30 -o class.svg", "--copies needs --paper"),
      ("circular --copies 1 -o class.svg", "--copies needs --paper"),
      ("straight --paper a4", "--paper needs -o"),
      ("straight --paper a4 -o class/", "--paper needs -o"),
      ("circular --paper a4 -o .", "--paper needs -o"),
      ("straight --paper 99x297 -o class.svg", "--paper has to be"),
      ("straight --paper a4 --copies 0 -o class.svg", "--copies: has to be from 1 to 200"),
      ("circular --paper a4 --copies 201 -o class.svg", "--copies: has to be from 1 to 200"),
      ("ticks C --paper a4 -o class.svg", "--paper"),
      ("circular -d 3000 --paper a4 -o class.svg", "too many pages"),
    ] {
      expect refusal_of(arguments).contains(words)
      expect read_file("class.svg") is none and read_file("class-1.svg") is none
    }
  })
}

test "no page is saved for an unknown part, or in a missing folder" with scenarios {
  with_tool(() => {
    expect refusal_of("circular -p slide --paper a4 -o wheel.svg")
      .contains("base, dial, cursor, guide")
    failed = run_command("straight --paper a4 -o missing/rule.svg")
    expect failed.exit_code == 1 and failed.stdout == "" and failed.stderr.contains("rule-1.svg")
    expect read_file("wheel-1.svg") is none and read_file("missing/rule-1.svg") is none
  })
}
