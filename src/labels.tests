// That a scale's labels, as they're drawn, are upright and overlap nothing.
import ./constants { Constant, Known }
import ./drawings { Point }
import ./engraving { Style }
import ./inspection { are_apart, corners, height, is_close, shapes_of, words_of }
import ./samples {
  Hundredths, Sample, UsualGap, UsualLength, engraved_on, engraved_part, line, ring,
}
import ./scales { Scale }
import ./tracks { Side }

pub fn expect_tidy_labels(track: Track, shapes: [Shape]) {
  row = words_of(shapes)
  for i, words in row {
    expect row[..i].all(other => are_apart(other, words))
    for point in corners(words) + [words.at] { expect 3.3 <= height(track, point) <= 7.2 }

    // It's upright to someone who turns its tick to the top.
    [bottom_left, _, _, top_left] = corners(words) else panic("a box has four corners")
    top = Point {
      x: words.at.x + top_left.x - bottom_left.x,
      y: words.at.y + top_left.y - bottom_left.y,
    }

    rise = height(track, top) - height(track, words.at)
    expect is_close(if track.side is :above { rise } else { -rise }, words.font.cap_height())
  }
}

test "on a scale of up to a meter, the labels are tidy with all the known constants" (
  scale: Scale,
  length: UsualLength,
  min_gap: UsualGap,
) {
  style = Style { min_gap, constants: Known.all.map(known => known.constant()) }
  expect_tidy_labels(line(length), shapes_of(engraved_part(scale, length, style), scale))
}

type NameSize = Int where 1 <= it <= 30

test "on any track, labels are upright, and clear of each other, the ticks and the next scale" (
  sample: Sample,
  name_size: NameSize,
  hundredths: Hundredths,
) {
  own = Constant { name: "n".repeat(name_size), value: F64(hundredths) / 100.0 }
  part = sample.engraved([own, Known.pi.constant(), Known.e.constant()]) else return
  expect_tidy_labels(sample.track(), shapes_of(part, sample.scale))
}

test "a name whose ends would leave a ring's curve is left out, and reported" {
  // This is where C and D meet on the usual wheel.
  track = ring(47.4, each(Side.all))
  long = Constant { name: "the square root of two, nearly", value: 1.41 }
  short = Constant { name: "mm/inch", value: 2.54 }
  part = engraved_on(track, :c, Style { min_gap: 0.5, constants: [long, short] })
  expect_tidy_labels(track, shapes_of(part, :c))
  expect part.omissions == ["there's no room for {long.name} on the C scale"]
  expect engraved_part(:c, 250, Style { min_gap: 0.5, constants: [long] }).omissions.is_empty()
}
