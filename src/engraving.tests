import ./constants { Known }
import ./drawings { Font, Point, Words }
import ./inspection {
  ahead, along, are_apart, between, corners, height, is_at, is_close, lines_of, shapes_of, ticks_in,
  words_of,
}
import ./samples {
  Carrier, Hundredths, Sample, UsualGap, UsualLength, engraved, engraved_on, engraved_part, line,
  read_out, ring, rising_numerals,
}
import ./scales { Value }
import ./sizes { Extent }
import ./tracks { Side }

test "numerals are shortened" {
  expect read_out(:c, 250)
    == "C 1 .1 .2 .3 .4 .5 .6 .7 .8 .9 2 .5 3 .5 4 .5 5 .5 6 .5 7 .5 8 .5 9 .5 10 x"
  expect read_out(:l, 90) == "L 0 .1 .2 .3 .4 .5 .6 .7 .8 .9 1 log x"
  expect read_out(:l, 100).starts_with("L 0 .05 .1 .15 .2 ")
  expect read_out(:k, 250)
    == "K 1 .5 2 .5 3 4 5 6 7 8 9 10 15 2 25 3 4 5 6 7 8 9 100 150 2 250 3 4 5 6 7 8 1000 x³"
  expect read_out(:ll3, 250).starts_with("LL3 e 3 ")
  expect read_out(:ll3, 250).ends_with(" 1k 2k 3k 5k 10k e^x")
  expect read_out(:st, 150).starts_with("ST 0.6 0.7 0.8 0.9 1 .5 2 ")
}

test "whether K's small numerals have room goes by what's written at each tick" {
  // Here 19 and 19.5 are 5.6 mm apart, and a numeral as wide as 19.5 needs 6 mm.
  expect read_out(:k, 1500).contains(" 10 11 12 13 14 15 16 17 18 19 2 21 ")
  expect read_out(:k, 1700).contains(" 10 10.5 11 11.5 ")

  // Here 150 and 200 are 5.2 mm apart, which is enough for the 2 that stands for 200.
  expect read_out(:k, 125).contains(" 100 150 2 3 ")
  expect read_out(:k, 119).contains(" 100 2 3 ")
}

test "a small numeral needs room only for its shortened form" {
  // Here 1.95 and 1.9 are 5.6 mm apart, which is enough for .95, but not for 1.95.
  expect read_out(:c, 500)
    .starts_with("C 1 .05 .1 .15 .2 .25 .3 .35 .4 .45 .5 .55 .6 .65 .7 .75 .8 .85 .9 .95 2 ")
}

test "an inverted scale is numbered from right to left, in red" {
  expect read_out(:ci, 100) == "CI 10 9 8 7 6 5 4 .5 3 .5 2 .5 1 1/x"
  expect words_of(engraved(:ci, 100)).all(words => words.ink is :red)
}

test "a short scale keeps its roundest numerals" {
  expect read_out(:a, 30) == "A 1 2 3 5 10 20 50 100 x²"
}

test "a scale that's too short for the numerals at its ends is refused" {
  expect engraved(:l, 2) fails :no_room_for_numerals(:l)
}

fn expect_tidy_labels(track: Track, shapes: [Shape]) {
  row = words_of(shapes)
  for i, words in row {
    expect row[..i].all(other => are_apart(other, words))
    for point in corners(words) + [words.at] { expect 3.3 <= height(track, point) <= 7.2 }

    // It's upright to someone who turns its tick to the top.
    [bottom_left, _, _, top_left] = corners(words) else panic("a box has four corners")
    top = Point {
      x: words.at.x + top_left.x - bottom_left.x,
      y: words.at.y + top_left.y - bottom_left.y,
    }

    rise = height(track, top) - height(track, words.at)
    expect is_close(if track.side is :above { rise } else { -rise }, words.font.cap_height())
  }
}

test "on a scale of up to a meter, the labels are tidy with all the known constants" (
  scale: Scale,
  length: UsualLength,
  min_gap: UsualGap,
) {
  style = Style { min_gap, constants: Known.all.map(known => known.constant()) }
  expect_tidy_labels(line(length), shapes_of(engraved_part(scale, length, style), scale))
}

type NameSize = Int where 1 <= it <= 30

test "on any track, labels are upright, and clear of each other, the ticks and the next scale" (
  sample: Sample,
  name_size: NameSize,
  hundredths: Hundredths,
) {
  own = Constant { name: "n".repeat(name_size), value: F64(hundredths) / 100.0 }
  part = sample.engraved([own, Known.pi.constant(), Known.e.constant()]) else return
  expect_tidy_labels(sample.track(), shapes_of(part, sample.scale))
}

test "a name whose ends would leave a ring's curve is left out, and reported" {
  // This is where C and D meet on the usual wheel.
  track = ring(47.4, each(Side.all))
  long = Constant { name: "the square root of two, nearly", value: 1.41 }
  short = Constant { name: "mm/inch", value: 2.54 }
  part = engraved_on(track, :c, Style { min_gap: 0.5, constants: [long, short] })
  expect_tidy_labels(track, shapes_of(part, :c))
  expect part.omissions == ["there's no room for {long.name} on the C scale"]
  expect engraved_part(:c, 250, Style { min_gap: 0.5, constants: [long] }).omissions.is_empty()
}

// Reads a numeral as a student would, who has just passed a large one for `previous`. She reads
// small ones the same way on every scale.
fn read_numeral(scale: Scale, words: Words, previous: Value) -> Value? {
  text = words.text
  if text.strip_suffix("k") is some(thousands) { return (try Value.read(thousands)) * 1000 }
  value = try Value.read(if text.starts_with(".") { "0{text}" } else { Text(text) })
  if text.starts_with(".") and previous >= 1 { return previous + value }
  if scale is not :k or words.font is :small or value >= 10 { return value }
  value * if previous >= 100 { 100 } else if previous >= 10 { 10 } else { 1 }
}

fn expect_true_numerals(track: Track, scale: Scale, part: Part) {
  shapes = shapes_of(part, scale)
  tips = ticks_in(shapes).map(((_, tip)) => tip)
  var previous: Value = 0
  for words in rising_numerals(track, scale, shapes) {
    value: Value? = if words.text == "e" { none } else { read_numeral(scale, words, previous) }
    offset = if value is some(number) {
      scale.curve.offset(number) else panic("{words.text} is on the scale")
    } else {
      expect words.text == "e" and scale is :ll2 | :ll3
      if scale is :ll2 { full_length } else { 0 }
    }

    place = F64(scale.place(offset)) / 1e9
    expect is_at(track, words.at, place) and tips.any(tip => is_at(track, tip, place))
    if words.font is :numeral and offset < full_length { previous = value else 0 }
  }
}

test "a scale of up to a meter has five numerals or more, and each reads as its tick's value" (
  scale: Scale,
  length: UsualLength,
  min_gap: UsualGap,
) {
  part = engraved_part(scale, length, Style { min_gap })
  expect rising_numerals(line(length), scale, shapes_of(part, scale)).size >= 5
  expect_true_numerals(line(length), scale, part)
}

test "on a ring or a cramped scale too, each numeral reads as its tick's value" (sample: Sample) {
  if sample.engraved() is some(part) { expect_true_numerals(sample.track(), sample.scale, part) }
}

test "on a long scale, the finer rows of small numerals read as their ticks' values too" {
  (scale, length) = (each(Scale.all), each(Extent(500), Extent(2000), Extent(10_000)))
  expect_true_numerals(line(length), scale, engraved_part(scale, length, Style { min_gap: 4 }))
}

test "a last tick that had no room for a large numeral isn't numbered as a tail" {
  // Its 5 was once written as 1, which is what it adds to the 4 before it.
  (track, min_gap) = each((ring(17.3, :above), MinGap(3.11)), (ring(26.8, :below), MinGap(4.33)))
  on_edge = Track { ..track, is_on_edge: true }
  part = engraved_on(on_edge, :st, Style { min_gap })
  texts = rising_numerals(on_edge, :st, shapes_of(part, :st)).map(words => words.text)
  expect texts.join(" ").ends_with(" 3 .5 4 .5 5")
  expect_true_numerals(on_edge, :st, part)
}

test "K leaves out a bare digit if there was no room for its power of ten" {
  // At 8 mm, the 2 for 20 once came straight after the 1.
  expect read_out(:k, 8, min_gap: 0.2) == "K 1 8 1000 x³"
  for quarters in 24..=60 {
    length = sizes.Mm.units(250 * quarters)
    expect_true_numerals(line(length), :k, engraved_part(:k, length, Style { min_gap: 0.2 }))
  }
}

// The height that a value's tick has in a stretch, unless it has a numeral.
fn plain_height(value: Value, step: Value) -> F64 {
  // Ones are counted in fives, tens and fifties, and twos and fives in the same round amounts.
  groups = match "{step.units}"[0] {
    '1' => [5, 10, 50]
    '2' => [5, 25, 50]
    else => [2, 10, 20]
  }

  [1.4, 2.0, 2.6, 3.3][groups.count(group => value % (step * group) == 0)]
}

test "a tick is as tall as its value is round, and taller if it has a numeral" (sample: Sample) {
  (track, scale) = (sample.track(), sample.scale)
  shapes = shapes_of(sample.engraved() else return, scale)
  row = rising_numerals(track, scale, shapes)
  graduation = graduations.of_scale(scale, track.gap(sample.min_gap()) else panic("it was drawn"))
  for (foot, tip) in ticks_in(shapes) {
    place = along(track, tip)
    expect is_at(track, foot, place)
    expect is_close(height(track, foot), if sample.is_on_edge { -0.8 } else { 0.0 })

    font = row.first_where(words => is_at(track, words.at, place))?.font
    if font == :numeral or is_at(track, tip, 0.0) or is_at(track, tip, 1.0) {
      expect is_close(height(track, tip), 3.3)
      continue
    }

    tick = graduation.ticks.first_where(tick => {
      (F64(scale.place(tick.offset)) / 1e9 - place).abs() < 2e-9
    }) else panic("it stands for a value")

    var expected = if font == :small { 2.0 } else { 0.0 }
    for stretch in graduation.stretches {
      if stretch.low <= tick.value <= stretch.high {
        expected = max(expected, plain_height(tick.value, stretch.step))
      }
    }

    expect is_close(height(track, tip), expected)
  }
}

fn expect_dashed_marks(track: Track, scale: Scale, part: Part) {
  places: List<F64> = match (track.spine, scale) {
    (:line(_, _), :s | :t | :ll2) | (:ring(_, _), :st | :ll1) => [0.0]
    (:line(_, _), :ll3) => [1.0]
    (:line(_, _), :st | :ll1) => [0.0, 1.0]
    else => []
  }

  shapes = shapes_of(part, scale)
  dashed = lines_of(shapes, :dashed_tick)
  expect dashed.size == places.size
  for i, place in places { expect is_at(track, dashed[i].1, place) }

  // Those are just the marks that have no numeral.
  marks: List<F64> = if track.spine is :ring(_, _) { [0.0] } else { [0.0, 1.0] }
  for place in marks {
    expect places.has(place) == words_of(shapes).all(words => not is_at(track, words.at, place))
  }
}

test "on each scale, the marks without a numeral are dashed, and nothing else is" {
  (track, scale) = (each(line(100), ring(47.4, :below)), each(Scale.all))
  expect_dashed_marks(track, scale, engraved_on(track, scale, Style { min_gap: 2.5 }))
}

test "the same marks are dashed on a track of any size" (sample: Sample) {
  if sample.engraved() is some(part) { expect_dashed_marks(sample.track(), sample.scale, part) }
}

test "on a short scale, the numerals' ticks stand out though their values aren't the roundest" {
  track = line(30)
  tips =
    lines_of(engraved(:c, 30, min_gap: 1), :tick).map(((_, tip)) => tip).sorted_by(tip => tip.x)
  expect read_out(:c, 30, min_gap: 1) == "C 1 2 3 4 5 6 10 x"
  expect tips.map(tip => "{height(track, tip)}").join(" ")
    == "3.3 1.4 1.4 1.4 1.4 3.3 1.4 3.3 1.4 3.3 1.4 3.3 1.4 3.3 1.4 1.4 1.4 3.3"
}

test "a constant's pointer stays at its value, even if its name has to move aside" {
  style = Style { min_gap: 0.5, constants: [Constant { name: "g", value: 9.81 }] }
  for (scale, x) in [(Scale.c, 247.917252), (Scale.ci, 2.082748)] {
    shapes = shapes_of(engraved_part(scale, 250, style), scale)
    [(foot, bend), (_, top)] = lines_of(shapes, :pointer) else panic("a pointer is two lines")
    name = words_of(shapes).first_where(words => words.text == "g") else panic("it has room")
    expect is_close(foot.x, x) and bend.x == foot.x
    expect top.x == name.at.x and 0.0 < (name.at.x - x).abs() <= 2.5
  }
}

test "on any track, a pointer is at its constant's value, and leads to its name" (
  sample: Sample,
  scale: Carrier,
  hundredths: Hundredths,
) {
  value = F64(hundredths) / 100.0
  on_d = if scale is :a | :b { value.sqrt() } else if value < 10.0 { value } else { value / 10.0 }
  place = (if scale is :ci | :di { 10.0 / on_d } else { on_d }).log10()

  // The constant is written with its point moved, which mustn't change its place.
  part =
    Sample { ..sample, scale }.engraved([Constant { name: "g", value: value / 100.0 }]) else return
  (track, shapes) = (sample.track(), shapes_of(part, scale))
  names = words_of(shapes).filter(words => words.font is :constant)
  if not part.omissions.is_empty() {
    expect names.is_empty() and lines_of(shapes, :pointer).is_empty()
    return
  }

  [(foot, bend), (from, top)] = lines_of(shapes, :pointer) else panic("a pointer is two lines")
  [name] = names else panic("it has one name")
  expect is_at(track, foot, place) and is_at(track, bend, place) and from == bend
  expect 1.4 < height(track, foot) < height(track, bend) < height(track, top) < 3.8
  expect name.text == "g" and is_at(track, top, along(track, name.at))
  expect between(track, along(track, name.at), place) < 2.500001
}

test "on a ring, each known constant's pointer is at its value" {
  track = ring(60.0, each(Side.all))
  style = Style { min_gap: 0.5, constants: Known.all.map(known => known.constant()) }
  pointers = lines_of(shapes_of(engraved_on(track, :d, style), :d), :pointer)
  expect pointers.size == 8
  for i, place in [0.497149873, 0.434294482, 0.150514998, 0.758122632] {
    expect is_at(track, pointers[2 * i].0, place)
  }
}

test "only the scales that multiply and divide carry constants" {
  style = Style { min_gap: 0.5, constants: [Known.pi.constant()] }
  carriers = Scale.all.filter(scale => {
    not lines_of(shapes_of(engraved_part(scale, 150, style), scale), :pointer).is_empty()
  })

  expect carriers == [:c, :d, :ci, :di, :a, :b]
}

test "a constant that has no room is left out, and reported" {
  part = engraved_part(:a, 40, Style { min_gap: 0.5, constants: [Known.pi.constant()] })
  expect lines_of(shapes_of(part, :a), :pointer).is_empty()
  expect part.omissions == ["there's no room for π on the A scale"]
}

test "on a ring, a name may move across the starting mark to find room" {
  // This is CI on the usual wheel, where the scale's name is on the other side of the mark.
  style = Style { min_gap: 0.5, constants: [Constant { name: "g", value: 10.0 }] }
  part = engraved_on(ring(40.2, :below), :ci, style)
  expect part.omissions.is_empty()
  expect words_of(shapes_of(part, :ci)).any(words => words.text == "g")
}

test "a ring's name stays if it has no other spot, and the constant is left off" {
  track = ring(30.0, :below)
  late = Constant { name: "g", value: 1.04 }
  expect engraved_on(track, :di, Style { min_gap: 0.5, constants: [late] }).omissions.is_empty()

  // These fill the rest of the ring.
  others = List.filled_by(93, i => Constant { name: "{i}", value: 10.0.pow(F64(i + 5) / 100.0) })
  full = engraved_on(track, :di, Style { min_gap: 0.5, constants: others + [late] })
  plain = engraved_on(track, :di, Style { min_gap: 0.5 })
  expect words_of(shapes_of(full, :di)).filter(words => words.font is :title or words.text == "g")
    == words_of(shapes_of(plain, :di)).filter(words => words.font is :title)
  expect full.omissions.has("there's no room for g on the DI scale")
}

// Within 6 mm, in tenths of one.
type Tenths = Int where -60 <= it <= 60
type Digit = Int where 1 <= it <= 9

test "a constant is left off only if every spot within 2.5 mm of it is taken" (
  sample: Sample,
  scale: Carrier,
  digit: Digit,
  nearby: Tenths,
) {
  // Room is scarcest beside a numeral, and most of all at the marks.
  track = sample.track()
  beside = each(0.0, F64(digit).log10())
  fraction = (beside + F64(nearby) / 10.0 / track.lane_length()).floor_mod(1.0)
  value = (if scale is :a | :b { 100.0 } else { 10.0 }).pow(fraction)
  place = if scale.is_inverted { 1.0 - fraction } else { fraction }
  part = Sample { ..sample, scale }.engraved([Constant { name: "g", value }]) else return
  shapes = shapes_of(part, scale)
  expect_tidy_labels(track, shapes)
  if part.omissions.is_empty() { return }

  // Small numerals give way to constants. Two labels keep 0.6 mm apart, to the nearest micrometer.
  rivals = words_of(shapes).filter(words => words.font is :numeral | :title)
  for tenths in -25..=25 {
    spot = place + F64(tenths) / 10.0 / track.lane_length()
    if track.spine is :line(_, _) and not (0.0 <= spot <= 1.0) { continue }
    expect rivals.any(words => {
      widths = words.font.width_of(words.text) + Font.constant.width_of("g")
      between(track, spot, along(track, words.at)) < widths / 2.0 + 0.602
    })
  }
}

// Two lines cross if each has the other's ends on its two sides. Touching doesn't count.
fn intersect(a: (Point, Point), b: (Point, Point)) -> Bool { separates(a, b) and separates(b, a) }

fn separates(one: (Point, Point), other: (Point, Point)) -> Bool {
  (start, end) = one
  sides = [other.0, other.1].map(point => {
    (end.x - start.x) * (point.y - start.y) - (end.y - start.y) * (point.x - start.x)
  })

  min(sides[0], sides[1]) < -1e-7 and max(sides[0], sides[1]) > 1e-7
}

fn expect_orderly_pointers(track: Track, shapes: [Shape]) {
  lines = lines_of(shapes, :pointer)
  for i, one in lines { expect lines[..i].all(other => not intersect(one, other)) }

  names = words_of(shapes).filter(words => words.font is :constant)
  expect lines.size == 2 * names.size
  for j in 0..names.size {
    for i in 0..j {
      feet = ahead(track, along(track, lines[2 * i].0), along(track, lines[2 * j].0))
      tops = ahead(track, along(track, names[i].at), along(track, names[j].at))

      // A name moves at most 2.5 mm, and the far side of a ring is neither before nor after.
      if 1e-6 < feet.abs() <= 5.0 { expect (feet < 0.0) == (tops < 0.0) }
    }
  }
}

test "two constants on either side of a ring's starting mark keep their order" {
  // This is CI on the usual wheel.
  track = ring(40.2, :below)
  constants: List<Constant> = [
    Constant { name: "a", value: 10.03 },
    Constant { name: "b", value: 9.99 },
  ]

  part = engraved_on(track, :ci, Style { min_gap: 0.5, constants })
  expect_orderly_pointers(track, shapes_of(part, :ci))
}

// Within 3 mm, in twentieths of one.
type Twentieths = Int where -60 <= it <= 60
type Huddle = List<Twentieths> where 2 <= it.size <= 6

test "on any track, names are in the order of their pointers, and no two pointers cross" (
  sample: Sample,
  scale: Carrier,
  digit: Digit,
  huddle: Huddle,
) {
  // Names have to move most beside a numeral, and at the marks.
  track = sample.track()
  beside = each(0.0, F64(digit).log10())
  constants = List.filled_by(huddle.size, i => {
    fraction = beside + F64(huddle[i]) / 20.0 / track.lane_length()
    value = (if scale is :a | :b { 100.0 } else { 10.0 }).pow(fraction)
    Constant { name: "gimhnp"[i..i + 1], value }
  })

  part = Sample { ..sample, scale }.engraved(constants) else return
  expect_orderly_pointers(track, shapes_of(part, scale))
}

test "two constants at the very same place both get room" {
  constants: List<Constant> = [
    Constant { name: "a", value: 2.25 },
    Constant { name: "b", value: 22.5 },
  ]

  track = each(line(250), ring(47.4, :above))
  part = engraved_on(track, :d, Style { min_gap: 0.5, constants })
  expect part.omissions.is_empty()
  expect_orderly_pointers(track, shapes_of(part, :d))
}
