import ./constants { Known }
import ./drawings { Point, Words }
import ./inspection { is_close, lines_of, shapes_of, words_of }
import ./scales { Value }
import ./sizes { Extent }

type UsualLength = sizes.Mm where 100 <= it <= 1000
type UsualGap = sizes.Mm where 0.3 <= it <= 2

fn engraved_part(scale: Scale, length: Extent, style: Style) -> Part {
  track = Track { spine: :line(Point { x: 0.0, y: 0.0 }, length), side: :above, is_on_edge: false }
  var part = Part { name: "part", width: F64(length), height: tracks.breadth, shapes: [] }
  engrave(edit part, scale, track, style)
  part
}

fn engraved(scale: Scale, length: Extent, min_gap: MinGap = 0.5) -> List<Shape> {
  shapes_of(engraved_part(scale, length, Style { min_gap }), scale)
}

fn left_to_right(shapes: [Shape]) -> List<Words> { words_of(shapes).sorted_by(words => words.at.x) }

fn read_out(scale: Scale, length: Extent) -> Text {
  left_to_right(engraved(scale, length)).map(words => words.text).join(" ")
}

test "numerals are shortened" {
  expect read_out(:c, 250)
    == "C 1 .1 .2 .3 .4 .5 .6 .7 .8 .9 2 .5 3 .5 4 .5 5 .5 6 .5 7 .5 8 .5 9 .5 10 x"
  expect read_out(:l, 90) == "L 0 .1 .2 .3 .4 .5 .6 .7 .8 .9 1 log x"
  expect read_out(:l, 100).starts_with("L 0 .05 .1 .15 .2 ")
  expect read_out(:k, 250)
    == "K 1 .5 2 .5 3 4 5 6 7 8 9 10 .5 2 .5 3 4 5 6 7 8 9 100 .5 2 .5 3 4 5 6 7 8 1000 x³"
  expect read_out(:ll3, 250).starts_with("LL3 e 3 ")
  expect read_out(:ll3, 250).ends_with(" 1k 2k 3k 5k 10k e^x")
  expect read_out(:st, 150).starts_with("ST 0.6 0.7 0.8 0.9 1 .5 2 ")
}

test "an inverted scale is numbered from right to left, in red" {
  expect read_out(:ci, 100) == "CI 10 9 8 7 6 5 4 .5 3 .5 2 .5 1 1/x"
  expect words_of(engraved(:ci, 100)).all(words => words.ink is :red)
}

test "a short scale keeps its roundest numerals" {
  expect read_out(:a, 30) == "A 1 2 3 5 10 20 50 100 x²"
}

test "a scale that's too short for the numerals at its ends is refused" {
  expect engraved(:l, 2) fails :no_room_for_numerals(:l)
}

test "no two labels overlap" (scale: Scale, length: UsualLength, min_gap: UsualGap) {
  style = Style { min_gap, constants: Known.all.map(known => known.constant()) }
  row = left_to_right(shapes_of(engraved_part(scale, length, style), scale))
  for i in 1..row.size {
    (left, right) = (row[i - 1], row[i])
    widths = left.font.width_of(left.text) + right.font.width_of(right.text)
    expect right.at.x - left.at.x > widths / 2.0
  }
}

// Reads a numeral as a student would, who has just passed a large one for `previous`.
fn read_numeral(scale: Scale, text: Str, previous: Value) -> Value? {
  if text.strip_suffix("k") is some(thousands) { return (try Value.read(thousands)) * 1000 }
  value = try Value.read(if text.starts_with(".") { "0{text}" } else { Text(text) })
  is_tail = text.starts_with(".") and previous >= 1
  if scale is not :k {
    return if is_tail { previous + value } else { value }
  }

  power = if previous >= 100 { 100 } else if previous >= 10 { 10 } else { 1 }
  if is_tail { previous + value * power } else if value < 10 { value * power } else { value }
}

test "each numeral, as it's read, stands at a tick for that value" (
  scale: Scale,
  length: UsualLength,
  min_gap: UsualGap,
) {
  shapes = engraved(scale, length, min_gap)
  feet = lines_of(shapes, :tick).map(((foot, _)) => foot.x)
  row = left_to_right(shapes)
  var rising = copy row[1..row.size - 1], previous: Value = 0
  if scale.is_inverted { rising.reverse() }

  expect rising.size >= 5
  for words in rising {
    expect feet.any(x => is_close(x, words.at.x))
    if words.text == "e" { continue }
    value = read_numeral(scale, words.text, previous) else panic("it's a number")
    offset = scale.curve.offset(value) else panic("it's on the scale")
    expect is_close(words.at.x, F64(scale.place(offset)) / 1e9 * F64(length))
    if words.font is :numeral { previous = value }
  }
}

test "a constant's pointer stays at its value, even if its name has to move aside" {
  style = Style { min_gap: 0.5, constants: [Constant { name: "g", value: 9.81 }] }
  for (scale, x) in [(Scale.c, 247.917252), (Scale.ci, 2.082748)] {
    shapes = shapes_of(engraved_part(scale, 250, style), scale)
    [(foot, bend), (_, top)] = lines_of(shapes, :pointer) else panic("a pointer is two lines")
    name = words_of(shapes).first_where(words => words.text == "g") else panic("it has room")
    expect is_close(foot.x, x) and bend.x == foot.x
    expect top.x == name.at.x and 0.0 < (name.at.x - x).abs() <= 2.5
  }
}

test "a constant that has no room is left out, and reported" {
  part = engraved_part(:a, 40, Style { min_gap: 0.5, constants: [Known.pi.constant()] })
  expect lines_of(shapes_of(part, :a), :pointer).is_empty()
  expect part.omissions == ["there's no room for π on the A scale"]
}
