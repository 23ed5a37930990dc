import math { tau }
import ./constants { Known }
import ./drawings { Pen }
import ./inspection {
  bands_of, distance, expect_rows, expect_within_bounds, is_close, lines_of, shapes_of, ticks_of,
  words_of,
}

type UsualDiameter = sizes.Mm where 70 <= it <= 400
type UsualGap = sizes.Mm where 0.3 <= it <= 2

// A little larger than the usual wheel, with its scales but no constants.
const roomy = Rule {
  diameter: 150,
  style: Style { min_gap: 0.5 },
  base: [:l, :a, :d],
  dial: [:c, :ci, :s],
}

// The part of a turn clockwise from the top, and the distance from the center.
fn polar(part: Part, point: Point) -> (F64, F64) {
  (x, y) = (point.x - part.width / 2.0, part.height / 2.0 - point.y)
  ((x.atan2(y) / tau).floor_mod(1.0), x.hypot(y))
}

test "on either disc, a scale starts at the top, and keeps the gap all the way around" (
  scale: Scale,
  diameter: UsualDiameter,
  min_gap: UsualGap,
) {
  for part in Rule {
    diameter,
    style: Style { min_gap },
    base: [scale],
    dial: [scale],
  }.cards()[..2] {
    expect polar(part, ticks_of(part, scale)[0].1).0 == 0.0
    ticks = ticks_of(part, scale).sorted_by(((foot, _)) => polar(part, foot).0)
    for i, (foot, tip) in ticks {
      (next_foot, next_tip) = ticks[(i + 1) % ticks.size]
      expect min(distance(foot, next_foot), distance(tip, next_tip)) > F64(min_gap) - 0.000001
    }
  }
}

test "no two labels overlap, even across the starting mark" (
  scale: Scale,
  diameter: UsualDiameter,
) {
  style = Style { min_gap: 0.5, constants: Known.all.map(known => known.constant()) }
  for part in Rule { diameter, style, base: [scale], dial: [scale] }.cards()[..2] {
    row = words_of(shapes_of(part, scale)).sorted_by(words => polar(part, words.at).0)
    expect row.count(words => words.text == scale.title()) == 1
    for i, words in row {
      next = row[(i + 1) % row.size]
      widths = words.font.width_of(words.text) + next.font.width_of(next.text)
      expect distance(words.at, next.at) > widths / 2.0
    }
  }
}

test "the facing scales meet at the dial's edge, and agree on where 2 is" {
  [base, dial, ..] = roomy.cards() else panic("a rule has a base and a dial")
  expect base.width == 150.0
  expect is_close(polar(base, ticks_of(base, :d)[0].1).1 - 3.3, dial.width / 2.0)
  expect is_close(polar(dial, ticks_of(dial, :c)[0].1).1 + 3.3, dial.width / 2.0)
  for (part, scale) in [(base, Scale.d), (dial, Scale.c)] {
    two = words_of(shapes_of(part, scale)).first_where(words => words.text == "2")
      else panic("it's there")
    expect is_close(polar(part, two.at).0, 0.30103) and is_close(two.turn, 0.30103)
  }
}

type Few = List<Scale> where 1 <= it.size <= 3
type Spare = sizes.Mm where 0 <= it <= 60

// The radius of each circle that's drawn around a disc's center with the pen.
fn radii_of(part: Part, wanted: Pen) -> List<F64> {
  part.shapes.filter_map(shape => {
    if shape is :circle(pen, center, radius) and pen == wanted and polar(part, center).1 == 0.0 {
      radius
    } else {
      none
    }
  })
}

test "on a wheel, each scale has a ring of its own, in order, where it can be seen" (
  fixed: Few,
  turning: Few,
  spare: Spare,
) {
  diameter = sizes.Mm.units(13_600 + 14_400 * (fixed.size + turning.size)) + spare
  style = Style { min_gap: 1.5, constants: [Known.pi.constant()] }
  rule = Rule { diameter, style, base: fixed, dial: turning }
  parts = rule.cards() + [rule.guide().with_bar()]
  for part in parts { expect_within_bounds(part) }

  [base, dial, ..] = parts else panic("a rule has a base and a dial")
  edge = dial.width / 2.0
  expect radii_of(base, :cut) == [F64(diameter) / 2.0, 1.5] and radii_of(dial, :cut) == [edge, 1.5]
  expect radii_of(base, :spine) == [edge]

  // Only the feet of ticks, which run 0.8 mm past the dial's edge, may be hidden or cut off.
  on_base = bands_of(base, point => polar(base, point).1)
  expect_rows(on_base, fixed.reversed())
  expect is_close(on_base[0].low, edge - 0.8) and on_base[fixed.size - 1].high < base.width / 2.0

  on_dial = bands_of(dial, point => polar(dial, point).1)
  expect_rows(on_dial, turning.reversed())
  expect on_dial[0].low > 7.0 + F64(spare) / 2.0
  expect is_close(on_dial[turning.size - 1].high, edge + 0.8)
}

test "the two ends of a scale share one numeral" {
  dial = roomy.cards()[1]
  for (scale, text) in [(Scale.c, "1"), (Scale.ci, "1"), (Scale.s, "90")] {
    at_top =
      words_of(shapes_of(dial, scale)).filter(words => words.turn == 0.0 or words.turn == 1.0)
    expect at_top.map(words => words.text) == [text]
  }
}

test "scales that would reach the fastener are refused, with a diameter that will do" {
  expect Rule { ..roomy, diameter: 99.999 }.cards() fails :too_many_rings(_)
  expect Rule { ..roomy, diameter: 100 }.cards().size >= 2
}

test "the usual scales fit in 100 mm, and any innermost scale clears a 14 mm fastener" {
  rule = Rule { ..roomy, diameter: 100, dial: [:c, :ci, each(Scale.all)] }
  expect Rule { ..rule, diameter: 99.999 }.cards() fails :too_many_rings(_)
  dial = rule.cards()[1]
  rings = bands_of(dial, point => polar(dial, point).1)
  expect_rows(rings, rule.dial.reversed())
  expect rings[0].low > 7.0
}

test "a gap that's wider than the ring is refused" {
  expect Rule { ..roomy, style: Style { min_gap: 200 } }.cards() fails :too_crowded(_)
}

test "the cursor has an edge in line with its pivot, that crosses every ring" {
  cursor = roomy.cards()[2]
  :circle(_, pivot_at, _) = cursor.shapes[0] else panic("the pivot is drawn first")
  expect lines_of(cursor.shapes, :cut).any(((inner, outer)) => {
    inner.x == pivot_at.x
      and outer.x == pivot_at.x
      and distance(inner, pivot_at) <= 7.0
      and distance(outer, pivot_at) >= 75.0
  })
}
