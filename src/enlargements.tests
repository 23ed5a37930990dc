import server/scenarios { CommandResult, read_file, run_command }
import ./circular
import ./constants { Known }
import ./engraving { Style }
import ./inspection { distance, is_close, lines_of, points_of, shapes_of, ticks_of }
import ./main { refusal_of, with_tool }
import ./printed { drawn_after, page, part_in }
import ./scales { Scale }
import ./sizes
import ./straight

type RuleSize = sizes.Mm where 50 <= it <= 300
type Several = Int where 2 <= it <= 10

// The parts that are cut out, of a rule that has the scale on each edge.
fn cards(is_round: Bool, size: RuleSize, scale: Scale) -> List<Part> {
  style = Style { min_gap: 1.2, constants: [Known.pi.constant()] }
  if is_round {
    circular.Rule { diameter: size, style, base: [scale], dial: [scale] }.cards()
  } else {
    straight.Rule { length: size, style, top: [scale], slide: [scale], bottom: [scale] }.cards()
  }
}

// The shapes of an enlarged part, in the plain part's millimeters.
fn at_plain_size(part: Part, times: Several) -> Part {
  [:enlarged(factor, shapes)] = part.shapes else panic("all of it is enlarged")
  expect factor == F64(times)
  Part { ..part, width: part.width / factor, height: part.height / factor, shapes }
}

// It's 0 or less for a point on the card.
fn distance_outside(part: Part, point: Point) -> F64 {
  max(max(-point.x, point.x - part.width), max(-point.y, point.y - part.height))
}

// Only the ends of lines may differ, by stopping sooner, and still off the card.
fn expect_same_card(part: Part, plain: [Shape], copied: [Shape]) {
  expect copied.size == plain.size
  for i, shape in plain {
    match (copy shape, copy copied[i]) {
      (:group(name, inner), :group(new_name, new_inner)) => {
        expect new_name == name
        expect_same_card(part, inner, new_inner)
      }
      (:line(pen, start, end), :line(new_pen, new_start, new_end)) => {
        expect new_pen == pen
        expect new_start == start or distance_outside(part, new_start) > 0.0
        expect new_end == end or distance_outside(part, new_end) > 0.0
        expect is_close(
          distance(start, new_start) + distance(new_start, new_end) + distance(new_end, end),
          distance(start, end),
        )
      }
      else => expect copied[i] == shape
    }
  }
}

test "an enlarged card has just what the plain one has, each thing at its place" (
  is_round: Bool,
  size: RuleSize,
  scale: Scale,
  times: Several,
) {
  for plain in cards(is_round, size, scale) {
    expect of_part(plain, 1) == plain
    copied = at_plain_size(of_part(plain, times), times)
    expect (copied.name, copied.omissions) == (plain.name, plain.omissions)
    expect is_close(copied.width, plain.width) and is_close(copied.height, plain.height)
    expect_same_card(plain, plain.shapes, copied.shapes)
  }
}

test "cutting guides stick out 2 mm at most, and scales 0.8 mm, however large the part" (
  is_round: Bool,
  size: RuleSize,
  scale: Scale,
  times: Several,
) {
  for plain in cards(is_round, size, scale) {
    part = of_part(plain, times)
    for shape in at_plain_size(part, times).shapes {
      limit = if shape is :line(:cut, _, _) { 2.0 } else { 0.8 }
      points = points_of([:enlarged(F64(times), [shape])])
      expect points.all(point => distance_outside(part, point) < limit + 0.000001)
    }
  }
}

test "cutting guides and the feet of ticks keep their plain lengths outside the card" {
  times = each(2..=10)
  body = at_plain_size(of_part(cards(false, 100, :d)[0], times), times)
  for (start, end) in lines_of(body.shapes, :cut) + ticks_of(body, :d) {
    expect is_close(
      F64(times) * distance_outside(body, start),
      if distance_outside(body, end) > 0.0 { 2.0 } else { 0.8 },
    )
  }
}

// Its dashes repeat every 0.75 mm, from its foot.
test "a dashed mark at an edge loses just its first dash, so the others don't move" {
  (times, is_round) = (each(2..=10), each(false, true))
  plain = cards(is_round, 100, :st)[if is_round { 1 } else { 0 }]
  copied = at_plain_size(of_part(plain, times), times)
  (foot, tip) = lines_of(shapes_of(plain, :st), :dashed_tick)[0]
  (new_foot, new_tip) = lines_of(shapes_of(copied, :st), :dashed_tick)[0]
  expect is_close(distance(foot, new_foot), 0.75) and new_tip == tip
}

test "a rule that's twice as large has the same ticks, twice as thick, and the same guide"
    with scenarios {
  with_tool(() => {
    expect run_command("straight --enlarge 2 -o double.svg") == CommandResult {}
    source = read_file("double.svg") else panic("it was saved")

    // The body is 560 by 180.8 mm.
    expect part_in(source, "body").contains(`class="cut" d="M-2 180.8L562 180.8"`)
    d = drawn_after(source, `<g class="scale D"`, "</g>")
    ticks = d.lines().filter(line => line.contains(`class="tick"`))
    expect ticks.size == 321 and ticks.all(line => line.contains(`stroke-width="0.3"`))
    expect ticks[0].contains("M30 -0.8L30 6.6") and ticks[1].contains("M530 -0.8L530 6.6")
    expect d.contains(`font-size="5.4" fill="#000">2<`)
    expect part_in(source, "guide") == part_in(run_command("straight").stdout, "guide")
  })
}

test "--enlarge 1 changes nothing" with scenarios {
  with_tool(() => {
    rule = each("straight", "circular")
    expect run_command("{rule} --enlarge 1") == run_command(rule)
  })
}

test "a wheel that's twice as large fits on A3, and takes the same fastener" with scenarios {
  with_tool(() => {
    expect run_command("circular --enlarge 2 --paper a3 -o demo.svg") == CommandResult {
      stdout: "demo-1.svg x1: base\ndemo-2.svg x1: dial, cursor, guide\nsheets: 2, portrait\n",
    }

    source = page("demo-1.svg") + page("demo-2.svg")
    for (name, edge, center) in [
      ("base", `cx="140" cy="140" r="140" `, `cx="140" cy="140"`),
      ("dial", `cx="94.8" cy="94.8" r="94.8" `, `cx="94.8" cy="94.8"`),
      ("cursor", `d="M30 0L30 164" `, `cx="12" cy="152"`),
    ] {
      expect part_in(source, name).contains("class=\"cut\" {edge}")
      expect part_in(source, name).contains("class=\"cut\" {center} r=\"1.5\" ")
    }
  })
}

test "an enlarged base is split at its new size, and 48 mm is too small to suggest" with scenarios {
  with_tool(() => {
    expect run_command("circular --enlarge 4 --part base --paper a4 -o wall") == CommandResult {
      stdout: List.filled_by(9, i => "wall-{i + 1}.svg x1: base {i + 1}/9\n").join("")
        + "sheets: 9, portrait\n",
      stderr: "sliderule: parts were split to fit the paper\n",
    }

    middle = page("wall-5.svg")
    expect middle.contains(`<rect x="0" y="0" width="193.333" height="193.333"/>`)
    expect middle.contains(`class="join" d="M5 -1L5 -2.6" stroke="#0a7a30" stroke-width="0.2"`)
    expect middle.contains(`font-size="2" fill="#777">base 5/9<`)
  })
}

test "enlarging doesn't save a rule from a refusal, or a constant from being left off"
    with scenarios {
  with_tool(() => {
    expect refusal_of("circular -d 99.9 --enlarge 2 -o small.svg").contains("at least 100 mm")
    expect read_file("small.svg") is none
    for rule in ["straight -l 1", "straight -g 20", "straight -l 40 -c pi"] {
      warnings = run_command(rule).stderr
      expect warnings != "" and run_command("{rule} --enlarge 10").stderr == warnings
    }
  })
}

test "a bad --enlarge is refused by name, as is one that makes a rule over 10 m" with scenarios {
  with_tool(() => {
    for (arguments, words) in [
      ("straight --enlarge 1.5", "--enlarge"),
      ("straight --enlarge 0", "--enlarge: has to be from 1 to 10"),
      ("circular --enlarge -2", "--enlarge: has to be from 1 to 10"),
      ("circular --enlarge 11", "--enlarge: has to be from 1 to 10"),
      ("ticks C --enlarge 2", "--enlarge"),
      ("straight -l 2501 --enlarge 4", "--enlarge takes the length over 10000 mm"),
      ("circular -d 3333.334 --enlarge 3 --paper a4", "--enlarge takes the diameter over 10000 mm"),
    ] {
      expect refusal_of("{arguments} -o rule.svg").contains(words)
      expect read_file("rule.svg") is none and read_file("rule-1.svg") is none
    }

    for rule in ["straight -l 2500 --enlarge 4", "circular -d 1000 --enlarge 10"] {
      expect run_command("{rule} -g 20 -p cursor -o rule.svg") == CommandResult {}
    }
  })
}
