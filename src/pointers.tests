// That constants' names are drawn in the order of their pointers.
import server/scenarios { CommandResult, read_file, run_command }
import ./constants { Constant }
import ./drawings { Point, Shape }
import ./engraving { Style }
import ./inspection { ahead, along, lines_of, shapes_of, words_of }
import ./main { with_tool }
import ./printed { drawn_after }
import ./samples { Carrier, Digit, Sample, engraved_on, line, ring }
import ./tracks { Track }

// Two lines cross if each has the other's ends on its two sides. Touching doesn't count.
fn intersect(a: (Point, Point), b: (Point, Point)) -> Bool { separates(a, b) and separates(b, a) }

fn separates(one: (Point, Point), other: (Point, Point)) -> Bool {
  (start, end) = one
  sides = [other.0, other.1].map(point => {
    (end.x - start.x) * (point.y - start.y) - (end.y - start.y) * (point.x - start.x)
  })

  min(sides[0], sides[1]) < -1e-7 and max(sides[0], sides[1]) > 1e-7
}

fn expect_orderly_pointers(track: Track, shapes: [Shape]) {
  lines = lines_of(shapes, :pointer)
  for i, one in lines { expect lines[..i].all(other => not intersect(one, other)) }

  names = words_of(shapes).filter(words => words.font is :constant)
  expect lines.size == 2 * names.size
  for j in 0..names.size {
    for i in 0..j {
      feet = ahead(track, along(track, lines[2 * i].0), along(track, lines[2 * j].0))
      tops = ahead(track, along(track, names[i].at), along(track, names[j].at))

      // A name moves at most 2.5 mm, and the far side of a ring is neither before nor after.
      if 1e-6 < feet.abs() <= 5.0 { expect (feet < 0.0) == (tops < 0.0) }
    }
  }
}

// Within 3 mm, in twentieths of one.
type Twentieths = Int where -60 <= it <= 60
type Huddle = List<Twentieths> where 2 <= it.size <= 6

test "on any track, names are in the order of their pointers, and no two pointers cross" (
  sample: Sample,
  scale: Carrier,
  digit: Digit,
  huddle: Huddle,
) {
  // Names have to move most beside a numeral, and at the marks.
  track = sample.track()
  beside = each(0.0, F64(digit).log10())
  constants = List.filled_by(huddle.size, i => {
    fraction = beside + F64(huddle[i]) / 20.0 / track.lane_length()
    value = (if scale is :a | :b { 100.0 } else { 10.0 }).pow(fraction)
    Constant { name: "gimhnp"[i..i + 1], value }
  })

  part = Sample { ..sample, scale }.engraved(constants) else return
  expect_orderly_pointers(track, shapes_of(part, scale))
}

test "two constants on either side of a ring's starting mark keep their order" {
  // This is CI on the usual wheel.
  track = ring(40.2, :below)
  constants: List<Constant> = [
    Constant { name: "a", value: 10.03 },
    Constant { name: "b", value: 9.99 },
  ]

  part = engraved_on(track, :ci, Style { min_gap: 0.5, constants })
  expect_orderly_pointers(track, shapes_of(part, :ci))
}

test "two constants at the very same place both get room" {
  constants: List<Constant> = [
    Constant { name: "a", value: 2.25 },
    Constant { name: "b", value: 22.5 },
  ]

  track = each(line(250), ring(47.4, :above))
  part = engraved_on(track, :d, Style { min_gap: 0.5, constants })
  expect part.omissions.is_empty()
  expect_orderly_pointers(track, shapes_of(part, :d))
}

// The names of a straight scale's constants, from left to right.
fn names_on(sheet: Str, scale: Str) -> Text {
  drawn_after(sheet, "<g class=\"scale {scale}\"", "</g>")
    .lines()
    .filter(line => line.contains(`fill="#1545b0"`))
    .sorted_by(line => line.split('"').get(1)?.to_float() else panic("x comes first"))
    .filter_map(line => line.trim_suffix("</text>").cut('>').1)
    .join(" ")
}

test "of two close constants, the later is left off where its name would be out of order"
    with scenarios {
  with_tool(() => {
    expect run_command("straight -l 303 -c c=2.84,g=2.86 -o close.svg") == CommandResult {
      stderr: """
        sliderule: there's no room for g on the A scale
        sliderule: there's no room for g on the B scale

        """,
    }

    sheet = read_file("close.svg") else panic("it was saved")
    expect ["A", "B", "C", "CI", "D"].map(scale => names_on(sheet, scale))
      == ["c", "c", "c g", "g c", "c g"]

    expect run_command("straight -l 303 -c g=2.86,c=2.84 -o close.svg") == CommandResult {}
    reordered = read_file("close.svg") else panic("it was saved")
    expect ["A", "B", "C", "CI", "D"].map(scale => names_on(reordered, scale))
      == ["c g", "c g", "c g", "g c", "c g"]
  })
}

test "two constants on either side of a wheel's starting mark don't stop it being saved"
    with scenarios {
  with_tool(() => {
    result = run_command("circular -c a=10.03,b=9.99 -o top.svg")
    expect result.exit_code == 0 and result.stdout == ""
    wheel = read_file("top.svg") else panic("it was saved")
    for name in ["a", "b"] {
      expect wheel.count(">{name}<") == 3 and result.stderr.contains("for {name} on the A scale")
    }
  })
}
