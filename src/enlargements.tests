import ./circular
import ./constants { Known }
import ./engraving { Style }
import ./inspection { distance, is_close, lines_of, points_of, shapes_of, ticks_of }
import ./scales { Scale }
import ./sizes
import ./straight

type RuleSize = sizes.Mm where 50 <= it <= 300
type Several = Int where 2 <= it <= 10

// The parts that are cut out, of a rule that has the scale on each edge.
fn cards(is_round: Bool, size: RuleSize, scale: Scale) -> List<Part> {
  style = Style { min_gap: 1.2, constants: [Known.pi.constant()] }
  if is_round {
    circular.Rule { diameter: size, style, base: [scale], dial: [scale] }.cards()
  } else {
    straight.Rule { length: size, style, top: [scale], slide: [scale], bottom: [scale] }.cards()
  }
}

// The shapes of an enlarged part, in the plain part's millimeters.
fn at_plain_size(part: Part, times: Several) -> Part {
  [:enlarged(factor, shapes)] = part.shapes else panic("all of it is enlarged")
  expect factor == F64(times)
  Part { ..part, width: part.width / factor, height: part.height / factor, shapes }
}

// It's 0 or less for a point on the card.
fn distance_outside(part: Part, point: Point) -> F64 {
  max(max(-point.x, point.x - part.width), max(-point.y, point.y - part.height))
}

// Only the ends of lines may differ, by stopping sooner, and still off the card.
fn expect_same_card(part: Part, plain: [Shape], copied: [Shape]) {
  expect copied.size == plain.size
  for i, shape in plain {
    match (copy shape, copy copied[i]) {
      (:group(name, inner), :group(new_name, new_inner)) => {
        expect new_name == name
        expect_same_card(part, inner, new_inner)
      }
      (:line(pen, start, end), :line(new_pen, new_start, new_end)) => {
        expect new_pen == pen
        expect new_start == start or distance_outside(part, new_start) > 0.0
        expect new_end == end or distance_outside(part, new_end) > 0.0
        expect is_close(
          distance(start, new_start) + distance(new_start, new_end) + distance(new_end, end),
          distance(start, end),
        )
      }
      else => expect copied[i] == shape
    }
  }
}

test "an enlarged card has just what the plain one has, each thing at its place" (
  is_round: Bool,
  size: RuleSize,
  scale: Scale,
  times: Several,
) {
  for plain in cards(is_round, size, scale) {
    expect of_part(plain, 1) == plain
    copied = at_plain_size(of_part(plain, times), times)
    expect (copied.name, copied.omissions) == (plain.name, plain.omissions)
    expect is_close(copied.width, plain.width) and is_close(copied.height, plain.height)
    expect_same_card(plain, plain.shapes, copied.shapes)
  }
}

test "cutting guides stick out 2 mm at most, and scales 0.8 mm, however large the part" (
  is_round: Bool,
  size: RuleSize,
  scale: Scale,
  times: Several,
) {
  for plain in cards(is_round, size, scale) {
    part = of_part(plain, times)
    for shape in at_plain_size(part, times).shapes {
      limit = if shape is :line(:cut, _, _) { 2.0 } else { 0.8 }
      points = points_of([:enlarged(F64(times), [shape])])
      expect points.all(point => distance_outside(part, point) < limit + 0.000001)
    }
  }
}

test "cutting guides and the feet of ticks keep their plain lengths outside the card" {
  times = each(2..=10)
  body = at_plain_size(of_part(cards(false, 100, :d)[0], times), times)
  for (start, end) in lines_of(body.shapes, :cut) + ticks_of(body, :d) {
    expect is_close(
      F64(times) * distance_outside(body, start),
      if distance_outside(body, end) > 0.0 { 2.0 } else { 0.8 },
    )
  }
}

// Its dashes repeat every 0.75 mm, from its foot.
test "a dashed mark at an edge loses just its first dash, so the others don't move" {
  (times, is_round) = (each(2..=10), each(false, true))
  plain = cards(is_round, 100, :st)[if is_round { 1 } else { 0 }]
  copied = at_plain_size(of_part(plain, times), times)
  (foot, tip) = lines_of(shapes_of(plain, :st), :dashed_tick)[0]
  (new_foot, new_tip) = lines_of(shapes_of(copied, :st), :dashed_tick)[0]
  expect is_close(distance(foot, new_foot), 0.75) and new_tip == tip
}
