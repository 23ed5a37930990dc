import ./inspection { is_close, lines_of, shapes_of, ticks_of, words_of }

type UsualLength = sizes.Mm where 100 <= it <= 600
type UsualGap = sizes.Mm where 0.3 <= it <= 2

const classic = Rule {
  length: 250,
  style: Style { min_gap: 0.5 },
  top: [:k, :a],
  slide: [:b, :ci, :c],
  bottom: [:d, :l],
}

test "on either part, a scale starts at the margin, has its length, and keeps the gap" (
  scale: Scale,
  length: UsualLength,
  min_gap: UsualGap,
) {
  for part in Rule {
    length,
    style: Style { min_gap },
    top: [],
    slide: [scale],
    bottom: [scale],
  }.parts()[..2] {
    places = ticks_of(part, scale).map(((foot, _)) => foot.x).sorted_by(x => x)
    expect places[0] == 15.0 and is_close(places[places.size - 1], 15.0 + F64(length))
    for i in 1..places.size { expect places[i] - places[i - 1] > F64(min_gap) - 0.000001 }
  }
}

// Where a scale's spine is, and whether its ticks point up from there.
fn spine_of(part: Part, scale: Scale) -> (F64, Bool) {
  (foot, tip) = ticks_of(part, scale)[0]
  points_up = tip.y < foot.y
  (if points_up { tip.y + 3.3 } else { tip.y - 3.3 }, points_up)
}

test "once the body is folded around the slide, facing scales meet at the flaps' edges" {
  rule = Rule { ..classic, top: each([:a], [:k, :a]), bottom: each([:d], [:d, :l, :s]) }
  [body, slide, ..] = rule.parts() else panic("a rule has a body and a slide")
  [(upper, _), (lower, _)] = lines_of(body.shapes, :fold) else panic("a body has two folds")
  sleeve = lower.y - upper.y
  expect is_close(sleeve - slide.height, 1.0)

  // Each of these is measured down from the top of the folded rule.
  (a, a_points_up) = spine_of(body, :a)
  (b, b_points_up) = spine_of(slide, :b)
  expect is_close(a, body.height) and a_points_up and not b_points_up
  expect is_close(a - lower.y, b + 0.5)

  (c, c_points_up) = spine_of(slide, :c)
  (d, d_points_up) = spine_of(body, :d)
  expect is_close(d, 0.0) and c_points_up and not d_points_up
  expect is_close(sleeve - (upper.y - d), c + 0.5)
}

test "a slide's only scale faces the flap that has scales" {
  expect spine_of(Rule { ..classic, slide: [:c] }.parts()[1], :c).1
  expect not spine_of(Rule { ..classic, slide: [:b], bottom: [] }.parts()[1], :b).1
}

test "the cursor goes around the folded rule, and each strap goes across it" {
  [body, _, cursor, straps, _] = classic.parts() else panic("a rule has five parts")
  [(upper, _), (lower, _)] = lines_of(body.shapes, :fold) else panic("a body has two folds")
  [(first, _), (second, _)] = lines_of(cursor.shapes, :fold) else panic("a cursor has two folds")
  expect is_close(second.x - first.x, lower.y - upper.y + 1.0)
  expect is_close(cursor.width - second.x, second.x - first.x)
  expect is_close(straps.width, 2.0 * (lower.y - upper.y))
}

test "no text leaves its part, or goes under a strap" (scale: Scale, length: UsualLength) {
  parts = Rule { ..classic, length, top: [scale], slide: [scale] }.parts()
  for part in parts {
    clear = if part.name == "body" { 5.0 } else { 0.0 }
    scale_words = if part.name == "body" { words_of(shapes_of(part, scale)) } else { [] }
    for words in scale_words + words_of(part.shapes).filter(words => words.text != "glue") {
      width = words.font.width_of(words.text)
      left = if words.is_centered { words.at.x - width / 2.0 } else { words.at.x }
      expect clear <= left and left + width <= part.width - clear and 0.0 < words.at.y < part.height
    }
  }
}

type ShortLength = sizes.Mm where 0 < it <= 120
type AnyGap = sizes.Mm where 0.2 <= it <= 40

test "however cramped it is, a rule is made or refused" (
  scale: Scale,
  length: ShortLength,
  min_gap: AnyGap,
) {
  rule = Rule { length, style: Style { min_gap }, top: [], slide: [scale], bottom: [scale] }
  parts = rule.parts() catch refusal {
    expect refusal == :too_crowded(scale) or refusal == :no_room_for_numerals(scale)
    return
  }

  places = ticks_of(parts[1], scale).map(((foot, _)) => foot.x).sorted_by(x => x)
  for i in 1..places.size { expect places[i] - places[i - 1] > F64(min_gap) - 0.000001 }
}
