import ./constants { Known }
import ./inspection {
  bands_of, expect_rows, expect_within_bounds, corners, is_close, lines_of, shapes_of, ticks_of,
  words_of,
}

type UsualLength = sizes.Mm where 100 <= it <= 600
type UsualGap = sizes.Mm where 0.3 <= it <= 2

const classic = Rule {
  length: 250,
  style: Style { min_gap: 0.5 },
  top: [:k, :a],
  slide: [:b, :ci, :c],
  bottom: [:d, :l],
}

test "on either part, a scale starts at the margin, has its length, and keeps the gap" (
  scale: Scale,
  length: UsualLength,
  min_gap: UsualGap,
) {
  for part in Rule {
    length,
    style: Style { min_gap },
    top: [],
    slide: [scale],
    bottom: [scale],
  }.cards()[..2] {
    places = ticks_of(part, scale).map(((foot, _)) => foot.x).sorted_by(x => x)
    expect places[0] == 15.0 and is_close(places[places.size - 1], 15.0 + F64(length))
    for i in 1..places.size { expect places[i] - places[i - 1] > F64(min_gap) - 0.000001 }
  }
}

// Where a scale's spine is, and whether its ticks point up from there.
fn spine_of(part: Part, scale: Scale) -> (F64, Bool) {
  (foot, tip) = ticks_of(part, scale)[0]
  points_up = tip.y < foot.y
  (if points_up { tip.y + 3.3 } else { tip.y - 3.3 }, points_up)
}

test "once the body is folded around the slide, facing scales meet at the flaps' edges" {
  rule = Rule { ..classic, top: each([:a], [:k, :a]), bottom: each([:d], [:d, :l, :s]) }
  [body, slide, ..] = rule.cards() else panic("a rule has a body and a slide")
  [(upper, _), (lower, _)] = lines_of(body.shapes, :fold) else panic("a body has two folds")
  sleeve = lower.y - upper.y
  expect is_close(sleeve - slide.height, 1.0)

  // Each of these is measured down from the top of the folded rule.
  (a, a_points_up) = spine_of(body, :a)
  (b, b_points_up) = spine_of(slide, :b)
  expect is_close(a, body.height) and a_points_up and not b_points_up
  expect is_close(a - lower.y, b + 0.5)

  (c, c_points_up) = spine_of(slide, :c)
  (d, d_points_up) = spine_of(body, :d)
  expect is_close(d, 0.0) and c_points_up and not d_points_up
  expect is_close(sleeve - (upper.y - d), c + 0.5)
}

type Few = List<Scale> where it.size <= 3

test "on a folded rule, each scale has a row of its own, in order, where it can be seen" (
  top: Few,
  first_on_slide: Scale,
  rest_of_slide: Few,
  bottom: Few,
) {
  style = Style { min_gap: 2, constants: [Known.pi.constant()] }
  sliding = [first_on_slide] + rest_of_slide
  rule = Rule { length: 120, style, top, slide: sliding, bottom }
  parts = rule.cards() + [rule.guide().with_bar()]
  for part in parts { expect_within_bounds(part) }

  [body, slide, ..] = parts else panic("a rule has a body and a slide")
  [(upper, _), (lower, _)] = lines_of(body.shapes, :fold) else panic("a body has two folds")
  on_body = bands_of(body, point => point.y)
  expect_rows(on_body, bottom + top)
  expect on_body[..bottom.size].all(band => band.high < upper.y)
  expect on_body[bottom.size..].all(band => band.low > lower.y)

  // The window is measured down the slide, which lies 0.5 mm inside the folds. Only the feet of
  // ticks, which run 0.8 mm past an edge, may be hidden.
  (window_top, window_bottom) = (body.height - lower.y - 0.5, lower.y - 2.0 * upper.y - 0.5)
  on_slide = bands_of(slide, point => point.y)
  expect_rows(on_slide, sliding)
  expect on_slide[0].low > window_top - 0.800001
  expect on_slide[on_slide.size - 1].high < window_bottom + 0.800001

  // The list of scales stays on the back.
  legend = words_of(body.shapes).filter(words => words.text != "glue")
  expect legend.filter(words => words.font is :title).map(words => words.text)
    == (top + sliding + bottom).map(scale => scale.title())
  expect legend.flat_map(words => corners(words)).all(point => upper.y < point.y < lower.y)
}

test "each part is cut out along its own four sides" {
  for part in classic.cards() {
    cuts = lines_of(part.shapes, :cut)
    for y in [0.0, part.height] {
      expect cuts.any(((a, b)) => a.y == y and b.y == y and a.x <= 0.0 and b.x >= part.width)
    }

    for x in [0.0, part.width] {
      expect cuts.any(((a, b)) => a.x == x and b.x == x and a.y <= 0.0 and b.y >= part.height)
    }

    // The only other cut parts the two straps.
    middle = part.width / 2.0
    between = (Point { x: middle, y: 0.0 }, Point { x: middle, y: part.height })
    expect cuts[4..] == if part.name == "straps" { [between] } else { [] }
  }
}

test "a slide's only scale faces the flap that has scales" {
  expect spine_of(Rule { ..classic, slide: [:c] }.cards()[1], :c).1
  expect not spine_of(Rule { ..classic, slide: [:b], bottom: [] }.cards()[1], :b).1
}

test "the cursor goes around the folded rule, and each strap goes across it" {
  [body, _, cursor, straps] = classic.cards() else panic("a rule has four cards")
  [(upper, _), (lower, _)] = lines_of(body.shapes, :fold) else panic("a body has two folds")
  [(first, _), (second, _)] = lines_of(cursor.shapes, :fold) else panic("a cursor has two folds")
  expect is_close(second.x - first.x, lower.y - upper.y + 1.0)
  expect is_close(cursor.width - second.x, second.x - first.x)
  expect is_close(straps.width, 2.0 * (lower.y - upper.y))
}

test "a strap is glued to each end of each flap, and leaves the cursor room to reach the marks" {
  [body, _, cursor, straps] = classic.cards() else panic("a rule has four cards")
  [(upper, _), (lower, _)] = lines_of(body.shapes, :fold) else panic("a body has two folds")
  spots = words_of(body.shapes).filter(words => words.text == "glue").map(words => corners(words))
  expect spots.size == 4
  for (top, bottom) in [(0.0, upper.y), (lower.y, body.height)] {
    for left in [0.0, body.width - straps.height] {
      expect spots.any(spot => {
        spot.all(point => left < point.x < left + straps.height and top < point.y < bottom)
      })
    }
  }

  [(start, _), (end, _), ..] = ticks_of(body, :d) else panic("the marks are drawn first")
  expect straps.height + cursor.height <= min(start.x, body.width - end.x)
}

test "no text leaves its part, or goes under a strap" (scale: Scale, length: UsualLength) {
  rule = Rule { ..classic, length, top: [scale], slide: [scale] }
  for part in rule.cards() + [rule.guide().with_bar()] {
    clear = if part.name == "body" { 5.0 } else { 0.0 }
    scale_words = if part.name == "body" { words_of(shapes_of(part, scale)) } else { [] }
    for words in scale_words + words_of(part.shapes).filter(words => words.text != "glue") {
      width = words.font.width_of(words.text)
      left = if words.is_centered { words.at.x - width / 2.0 } else { words.at.x }
      expect clear <= left and left + width <= part.width - clear and 0.0 < words.at.y < part.height
    }
  }
}

type ShortLength = sizes.Mm where 0 < it <= 120
type AnyGap = sizes.Mm where 0.2 <= it <= 40

test "however cramped it is, a rule is made or refused" (
  scale: Scale,
  length: ShortLength,
  min_gap: AnyGap,
) {
  rule = Rule { length, style: Style { min_gap }, top: [], slide: [scale], bottom: [scale] }
  parts = rule.cards() catch refusal {
    expect refusal == :too_crowded(scale) or refusal == :no_room_for_numerals(scale)
    return
  }

  places = ticks_of(parts[1], scale).map(((foot, _)) => foot.x).sorted_by(x => x)
  for i in 1..places.size { expect places[i] - places[i - 1] > F64(min_gap) - 0.000001 }
}
