// Reading the command line. The options for paper, constants and enlarging are tested with those.
import server/scenarios { run_command }
import ./main { refusal_of, with_tool }

test "a scale that's unknown, or a size that's out of range, is refused" with scenarios {
  with_tool(() => {
    expect refusal_of("ticks Q").contains("has to be a scale")
    expect refusal_of("ticks C --length 0").contains("has to be above 0")
    expect refusal_of("ticks C --length 10000.001").contains("at most 10000 mm")
    expect refusal_of("ticks C --gap 0.199").contains("has to be from 0.2")
    expect refusal_of("ticks C --length 5 --gap 6")
      .contains("the C scale is too short for that gap")
  })
}

test "a rule needs a fixed scale and a sliding one" with scenarios {
  with_tool(() => {
    expect refusal_of("straight --slide none").contains("--slide needs a scale")
    expect refusal_of("straight --top none --bottom none")
      .contains("--top or --bottom needs a scale")
    expect refusal_of("straight --top K,,A").contains("--top has to be scales")
  })
}

test "a repeated option keeps its last value" with scenarios {
  with_tool(() => {
    expect run_command("straight -l 100 -c g=1,g=2 --top K -c g=3 --top A")
      == run_command("straight -l 100 -c g=3 --top A")
  })
}
