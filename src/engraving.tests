import ./constants { Known }
import ./drawings { Font, Point }
import ./inspection {
  ahead, along, between, height, is_at, is_close, lines_of, shapes_of, words_of,
}
import ./labels { expect_tidy_labels }
import ./samples { Carrier, Hundredths, Sample, engraved_on, engraved_part, line, ring }
import ./tracks { Side }

fn expect_dashed_marks(track: Track, scale: Scale, part: Part) {
  places: List<F64> = match (track.spine, scale) {
    (:line(_, _), :s | :t | :ll2) | (:ring(_, _), :st | :ll1) => [0.0]
    (:line(_, _), :ll3) => [1.0]
    (:line(_, _), :st | :ll1) => [0.0, 1.0]
    else => []
  }

  shapes = shapes_of(part, scale)
  dashed = lines_of(shapes, :dashed_tick)
  expect dashed.size == places.size
  for i, place in places { expect is_at(track, dashed[i].1, place) }

  // Those are just the marks that have no numeral.
  marks: List<F64> = if track.spine is :ring(_, _) { [0.0] } else { [0.0, 1.0] }
  for place in marks {
    expect places.has(place) == words_of(shapes).all(words => not is_at(track, words.at, place))
  }
}

test "on each scale, the marks without a numeral are dashed, and nothing else is" {
  (track, scale) = (each(line(100), ring(47.4, :below)), each(Scale.all))
  expect_dashed_marks(track, scale, engraved_on(track, scale, Style { min_gap: 2.5 }))
}

test "the same marks are dashed on a track of any size" (sample: Sample) {
  if sample.engraved() is some(part) { expect_dashed_marks(sample.track(), sample.scale, part) }
}

test "a constant's pointer stays at its value, even if its name has to move aside" {
  style = Style { min_gap: 0.5, constants: [Constant { name: "g", value: 9.81 }] }
  for (scale, x) in [(Scale.c, 247.917252), (Scale.ci, 2.082748)] {
    shapes = shapes_of(engraved_part(scale, 250, style), scale)
    [(foot, bend), (_, top)] = lines_of(shapes, :pointer) else panic("a pointer is two lines")
    name = words_of(shapes).first_where(words => words.text == "g") else panic("it has room")
    expect is_close(foot.x, x) and bend.x == foot.x
    expect top.x == name.at.x and 0.0 < (name.at.x - x).abs() <= 2.5
  }
}

test "on any track, a pointer is at its constant's value, and leads to its name" (
  sample: Sample,
  scale: Carrier,
  hundredths: Hundredths,
) {
  value = F64(hundredths) / 100.0
  on_d = if scale is :a | :b { value.sqrt() } else if value < 10.0 { value } else { value / 10.0 }
  place = (if scale is :ci | :di { 10.0 / on_d } else { on_d }).log10()

  // The constant is written with its point moved, which mustn't change its place.
  part =
    Sample { ..sample, scale }.engraved([Constant { name: "g", value: value / 100.0 }]) else return
  (track, shapes) = (sample.track(), shapes_of(part, scale))
  names = words_of(shapes).filter(words => words.font is :constant)
  if not part.omissions.is_empty() {
    expect names.is_empty() and lines_of(shapes, :pointer).is_empty()
    return
  }

  [(foot, bend), (from, top)] = lines_of(shapes, :pointer) else panic("a pointer is two lines")
  [name] = names else panic("it has one name")
  expect is_at(track, foot, place) and is_at(track, bend, place) and from == bend
  expect 1.4 < height(track, foot) < height(track, bend) < height(track, top) < 3.8
  expect name.text == "g" and is_at(track, top, along(track, name.at))
  expect between(track, along(track, name.at), place) < 2.500001
}

test "on a ring, each known constant's pointer is at its value" {
  track = ring(60.0, each(Side.all))
  style = Style { min_gap: 0.5, constants: Known.all.map(known => known.constant()) }
  pointers = lines_of(shapes_of(engraved_on(track, :d, style), :d), :pointer)
  expect pointers.size == 8
  for i, place in [0.497149873, 0.434294482, 0.150514998, 0.758122632] {
    expect is_at(track, pointers[2 * i].0, place)
  }
}

test "only the scales that multiply and divide carry constants" {
  style = Style { min_gap: 0.5, constants: [Known.pi.constant()] }
  carriers = Scale.all.filter(scale => {
    not lines_of(shapes_of(engraved_part(scale, 150, style), scale), :pointer).is_empty()
  })

  expect carriers == [:c, :d, :ci, :di, :a, :b]
}

test "a constant that has no room is left out, and reported" {
  part = engraved_part(:a, 40, Style { min_gap: 0.5, constants: [Known.pi.constant()] })
  expect lines_of(shapes_of(part, :a), :pointer).is_empty()
  expect part.omissions == ["there's no room for π on the A scale"]
}

test "on a ring, a name may move across the starting mark to find room" {
  // This is CI on the usual wheel, where the scale's name is on the other side of the mark.
  style = Style { min_gap: 0.5, constants: [Constant { name: "g", value: 10.0 }] }
  part = engraved_on(ring(40.2, :below), :ci, style)
  expect part.omissions.is_empty()
  expect words_of(shapes_of(part, :ci)).any(words => words.text == "g")
}

// Within 6 mm, in tenths of one.
type Tenths = Int where -60 <= it <= 60
type Digit = Int where 1 <= it <= 9

test "a constant is left off only if every spot within 2.5 mm of it is taken" (
  sample: Sample,
  scale: Carrier,
  digit: Digit,
  nearby: Tenths,
) {
  // Room is scarcest beside a numeral, and most of all at the marks.
  track = sample.track()
  beside = each(0.0, F64(digit).log10())
  fraction = (beside + F64(nearby) / 10.0 / track.lane_length()).floor_mod(1.0)
  value = (if scale is :a | :b { 100.0 } else { 10.0 }).pow(fraction)
  place = if scale.is_inverted { 1.0 - fraction } else { fraction }
  part = Sample { ..sample, scale }.engraved([Constant { name: "g", value }]) else return
  shapes = shapes_of(part, scale)
  expect_tidy_labels(track, shapes)
  if part.omissions.is_empty() { return }

  // Small numerals give way to constants. Two labels keep 0.6 mm apart, to the nearest micrometer.
  rivals = words_of(shapes).filter(words => words.font is :numeral | :title)
  for tenths in -25..=25 {
    spot = place + F64(tenths) / 10.0 / track.lane_length()
    if track.spine is :line(_, _) and not (0.0 <= spot <= 1.0) { continue }
    expect rivals.any(words => {
      widths = words.font.width_of(words.text) + Font.constant.width_of("g")
      between(track, spot, along(track, words.at)) < widths / 2.0 + 0.602
    })
  }
}

// Two lines cross if each has the other's ends on its two sides. Touching doesn't count.
fn intersect(a: (Point, Point), b: (Point, Point)) -> Bool { separates(a, b) and separates(b, a) }

fn separates(one: (Point, Point), other: (Point, Point)) -> Bool {
  (start, end) = one
  sides = [other.0, other.1].map(point => {
    (end.x - start.x) * (point.y - start.y) - (end.y - start.y) * (point.x - start.x)
  })

  min(sides[0], sides[1]) < -1e-7 and max(sides[0], sides[1]) > 1e-7
}

fn expect_orderly_pointers(track: Track, shapes: [Shape]) {
  lines = lines_of(shapes, :pointer)
  for i, one in lines { expect lines[..i].all(other => not intersect(one, other)) }

  names = words_of(shapes).filter(words => words.font is :constant)
  expect lines.size == 2 * names.size
  for j in 0..names.size {
    for i in 0..j {
      feet = ahead(track, along(track, lines[2 * i].0), along(track, lines[2 * j].0))
      tops = ahead(track, along(track, names[i].at), along(track, names[j].at))

      // A name moves at most 2.5 mm, and the far side of a ring is neither before nor after.
      if 1e-6 < feet.abs() <= 5.0 { expect (feet < 0.0) == (tops < 0.0) }
    }
  }
}

test "two constants on either side of a ring's starting mark keep their order" {
  // This is CI on the usual wheel.
  track = ring(40.2, :below)
  constants: List<Constant> = [
    Constant { name: "a", value: 10.03 },
    Constant { name: "b", value: 9.99 },
  ]

  part = engraved_on(track, :ci, Style { min_gap: 0.5, constants })
  expect_orderly_pointers(track, shapes_of(part, :ci))
}

// Within 3 mm, in twentieths of one.
type Twentieths = Int where -60 <= it <= 60
type Huddle = List<Twentieths> where 2 <= it.size <= 6

test "on any track, names are in the order of their pointers, and no two pointers cross" (
  sample: Sample,
  scale: Carrier,
  digit: Digit,
  huddle: Huddle,
) {
  // Names have to move most beside a numeral, and at the marks.
  track = sample.track()
  beside = each(0.0, F64(digit).log10())
  constants = List.filled_by(huddle.size, i => {
    fraction = beside + F64(huddle[i]) / 20.0 / track.lane_length()
    value = (if scale is :a | :b { 100.0 } else { 10.0 }).pow(fraction)
    Constant { name: "gimhnp"[i..i + 1], value }
  })

  part = Sample { ..sample, scale }.engraved(constants) else return
  expect_orderly_pointers(track, shapes_of(part, scale))
}

test "two constants at the very same place both get room" {
  constants: List<Constant> = [
    Constant { name: "a", value: 2.25 },
    Constant { name: "b", value: 22.5 },
  ]

  track = each(line(250), ring(47.4, :above))
  part = engraved_on(track, :d, Style { min_gap: 0.5, constants })
  expect part.omissions.is_empty()
  expect_orderly_pointers(track, shapes_of(part, :d))
}
