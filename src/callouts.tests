// Where constants are marked on a scale, and when one is left off. pointers.tests has their order,
// and titles.tests how they share a ring with its title.
import server/scenarios { run_command }
import ./constants { Known }
import ./drawings { Font }
import ./engraving { Style }
import ./inspection { along, between, height, is_at, is_close, lines_of, shapes_of, words_of }
import ./labels { expect_tidy_labels }
import ./main { with_tool }
import ./samples { Carrier, Digit, Hundredths, Sample, engraved_on, engraved_part, ring }
import ./tracks { Side }

test "only the scales that multiply and divide carry constants" {
  style = Style { min_gap: 0.5, constants: [Known.pi.constant()] }
  carriers = Scale.all.filter(scale => {
    not lines_of(shapes_of(engraved_part(scale, 150, style), scale), :pointer).is_empty()
  })

  expect carriers == [:c, :d, :ci, :di, :a, :b]
}

test "a constant's pointer stays at its value, even if its name has to move aside" {
  style = Style { min_gap: 0.5, constants: [Constant { name: "g", value: 9.81 }] }
  for (scale, x) in [(Scale.c, 247.917252), (Scale.ci, 2.082748)] {
    shapes = shapes_of(engraved_part(scale, 250, style), scale)
    [(foot, bend), (_, top)] = lines_of(shapes, :pointer) else panic("a pointer is two lines")
    name = words_of(shapes).first_where(words => words.text == "g") else panic("it has room")
    expect is_close(foot.x, x) and bend.x == foot.x
    expect top.x == name.at.x and 0.0 < (name.at.x - x).abs() <= 2.5
  }
}

test "on any track, a pointer is at its constant's value, and leads to its name" (
  sample: Sample,
  scale: Carrier,
  hundredths: Hundredths,
) {
  value = F64(hundredths) / 100.0
  on_d = if scale is :a | :b { value.sqrt() } else if value < 10.0 { value } else { value / 10.0 }
  place = (if scale is :ci | :di { 10.0 / on_d } else { on_d }).log10()

  // The constant is written with its point moved, which mustn't change its place.
  part =
    Sample { ..sample, scale }.engraved([Constant { name: "g", value: value / 100.0 }]) else return
  (track, shapes) = (sample.track(), shapes_of(part, scale))
  names = words_of(shapes).filter(words => words.font is :constant)
  if not part.omissions.is_empty() {
    expect names.is_empty() and lines_of(shapes, :pointer).is_empty()
    return
  }

  [(foot, bend), (from, top)] = lines_of(shapes, :pointer) else panic("a pointer is two lines")
  [name] = names else panic("it has one name")
  expect is_at(track, foot, place) and is_at(track, bend, place) and from == bend
  expect 1.4 < height(track, foot) < height(track, bend) < height(track, top) < 3.8
  expect name.text == "g" and is_at(track, top, along(track, name.at))
  expect between(track, along(track, name.at), place) < 2.500001
}

test "on a ring, each known constant's pointer is at its value" {
  track = ring(60.0, each(Side.all))
  style = Style { min_gap: 0.5, constants: Known.all.map(known => known.constant()) }
  pointers = lines_of(shapes_of(engraved_on(track, :d, style), :d), :pointer)
  expect pointers.size == 8
  for i, place in [0.497149873, 0.434294482, 0.150514998, 0.758122632] {
    expect is_at(track, pointers[2 * i].0, place)
  }
}

test "a constant that has no room is left out, and reported" {
  part = engraved_part(:a, 40, Style { min_gap: 0.5, constants: [Known.pi.constant()] })
  expect lines_of(shapes_of(part, :a), :pointer).is_empty()
  expect part.omissions == ["there's no room for π on the A scale"]
}

test "on a ring, a name may move across the starting mark to find room" {
  // This is CI on the usual wheel, where the scale's title is on the other side of the mark.
  style = Style { min_gap: 0.5, constants: [Constant { name: "g", value: 10.0 }] }
  part = engraved_on(ring(40.2, :below), :ci, style)
  expect part.omissions.is_empty()
  expect words_of(shapes_of(part, :ci)).any(words => words.text == "g")
}

// Within 6 mm, in tenths of one.
type Tenths = Int where -60 <= it <= 60

test "a constant is left off only if every spot within 2.5 mm of it is taken" (
  sample: Sample,
  scale: Carrier,
  digit: Digit,
  nearby: Tenths,
) {
  // Room is scarcest beside a numeral, and most of all at the marks.
  track = sample.track()
  beside = each(0.0, F64(digit).log10())
  fraction = (beside + F64(nearby) / 10.0 / track.lane_length()).floor_mod(1.0)
  value = (if scale is :a | :b { 100.0 } else { 10.0 }).pow(fraction)
  place = if scale.is_inverted { 1.0 - fraction } else { fraction }
  part = Sample { ..sample, scale }.engraved([Constant { name: "g", value }]) else return
  shapes = shapes_of(part, scale)
  expect_tidy_labels(track, shapes)
  if part.omissions.is_empty() { return }

  // Small numerals give way to constants. Two labels keep 0.6 mm apart, to the nearest micrometer.
  rivals = words_of(shapes).filter(words => words.font is :numeral | :title)
  for tenths in -25..=25 {
    spot = place + F64(tenths) / 10.0 / track.lane_length()
    if track.spine is :line(_, _) and not (0.0 <= spot <= 1.0) { continue }
    expect rivals.any(words => {
      widths = words.font.width_of(words.text) + Font.constant.width_of("g")
      between(track, spot, along(track, words.at)) < widths / 2.0 + 0.602
    })
  }
}

test "a rule is still made if a constant has no room, with a warning" with scenarios {
  with_tool(() => {
    result = run_command("straight -l 40 --top A --slide C --bottom none -c pi")
    expect result.exit_code == 0 and result.stdout.ends_with("</svg>\n")
    expect result.stderr.starts_with("sliderule: there's no room for π on the A scale\n")
  })
}
