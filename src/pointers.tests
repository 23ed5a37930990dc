// That constants' names are drawn in the order of their pointers.
import ./constants { Constant }
import ./drawings { Point, Shape }
import ./engraving { Style }
import ./inspection { ahead, along, lines_of, shapes_of, words_of }
import ./samples { Carrier, Digit, Sample, engraved_on, line, ring }
import ./tracks { Track }

// Two lines cross if each has the other's ends on its two sides. Touching doesn't count.
fn intersect(a: (Point, Point), b: (Point, Point)) -> Bool { separates(a, b) and separates(b, a) }

fn separates(one: (Point, Point), other: (Point, Point)) -> Bool {
  (start, end) = one
  sides = [other.0, other.1].map(point => {
    (end.x - start.x) * (point.y - start.y) - (end.y - start.y) * (point.x - start.x)
  })

  min(sides[0], sides[1]) < -1e-7 and max(sides[0], sides[1]) > 1e-7
}

fn expect_orderly_pointers(track: Track, shapes: [Shape]) {
  lines = lines_of(shapes, :pointer)
  for i, one in lines { expect lines[..i].all(other => not intersect(one, other)) }

  names = words_of(shapes).filter(words => words.font is :constant)
  expect lines.size == 2 * names.size
  for j in 0..names.size {
    for i in 0..j {
      feet = ahead(track, along(track, lines[2 * i].0), along(track, lines[2 * j].0))
      tops = ahead(track, along(track, names[i].at), along(track, names[j].at))

      // A name moves at most 2.5 mm, and the far side of a ring is neither before nor after.
      if 1e-6 < feet.abs() <= 5.0 { expect (feet < 0.0) == (tops < 0.0) }
    }
  }
}

// Within 3 mm, in twentieths of one.
type Twentieths = Int where -60 <= it <= 60
type Huddle = List<Twentieths> where 2 <= it.size <= 6

test "on any track, names are in the order of their pointers, and no two pointers cross" (
  sample: Sample,
  scale: Carrier,
  digit: Digit,
  huddle: Huddle,
) {
  // Names have to move most beside a numeral, and at the marks.
  track = sample.track()
  beside = each(0.0, F64(digit).log10())
  constants = List.filled_by(huddle.size, i => {
    fraction = beside + F64(huddle[i]) / 20.0 / track.lane_length()
    value = (if scale is :a | :b { 100.0 } else { 10.0 }).pow(fraction)
    Constant { name: "gimhnp"[i..i + 1], value }
  })

  part = Sample { ..sample, scale }.engraved(constants) else return
  expect_orderly_pointers(track, shapes_of(part, scale))
}

test "two constants on either side of a ring's starting mark keep their order" {
  // This is CI on the usual wheel.
  track = ring(40.2, :below)
  constants: List<Constant> = [
    Constant { name: "a", value: 10.03 },
    Constant { name: "b", value: 9.99 },
  ]

  part = engraved_on(track, :ci, Style { min_gap: 0.5, constants })
  expect_orderly_pointers(track, shapes_of(part, :ci))
}

test "two constants at the very same place both get room" {
  constants: List<Constant> = [
    Constant { name: "a", value: 2.25 },
    Constant { name: "b", value: 22.5 },
  ]

  track = each(line(250), ring(47.4, :above))
  part = engraved_on(track, :d, Style { min_gap: 0.5, constants })
  expect part.omissions.is_empty()
  expect_orderly_pointers(track, shapes_of(part, :d))
}
