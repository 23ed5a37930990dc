// How tall the ticks are, as they're drawn.
import ./inspection { along, height, is_at, is_close, lines_of, shapes_of, ticks_in }
import ./samples { Sample, engraved, line, read_out, rising_numerals }

// The height that a value's tick has in a stretch, unless it has a numeral.
fn plain_height(value: Value, step: Value) -> F64 {
  // Ones are counted in fives, tens and fifties, and twos and fives in the same round amounts.
  groups = match "{step.units}"[0] {
    '1' => [5, 10, 50]
    '2' => [5, 25, 50]
    else => [2, 10, 20]
  }

  [1.4, 2.0, 2.6, 3.3][groups.count(group => value % (step * group) == 0)]
}

test "a tick is as tall as its value is round, and taller if it has a numeral" (sample: Sample) {
  (track, scale) = (sample.track(), sample.scale)
  shapes = shapes_of(sample.engraved() else return, scale)
  row = rising_numerals(track, scale, shapes)
  graduation = graduations.of_scale(scale, track.gap(sample.min_gap()) else panic("it was drawn"))
  for (foot, tip) in ticks_in(shapes) {
    place = along(track, tip)
    expect is_at(track, foot, place)
    expect is_close(height(track, foot), if sample.is_on_edge { -0.8 } else { 0.0 })

    font = row.first_where(words => is_at(track, words.at, place))?.font
    if font == :numeral or is_at(track, tip, 0.0) or is_at(track, tip, 1.0) {
      expect is_close(height(track, tip), 3.3)
      continue
    }

    tick = graduation.ticks.first_where(tick => {
      (F64(scale.place(tick.offset)) / 1e9 - place).abs() < 2e-9
    }) else panic("it stands for a value")

    var expected = if font == :small { 2.0 } else { 0.0 }
    for stretch in graduation.stretches {
      if stretch.low <= tick.value <= stretch.high {
        expected = max(expected, plain_height(tick.value, stretch.step))
      }
    }

    expect is_close(height(track, tip), expected)
  }
}

test "on a short scale, the numerals' ticks stand out though their values aren't the roundest" {
  track = line(30)
  tips =
    lines_of(engraved(:c, 30, min_gap: 1), :tick).map(((_, tip)) => tip).sorted_by(tip => tip.x)
  expect read_out(:c, 30, min_gap: 1) == "C 1 2 3 4 5 6 10 x"
  expect tips.map(tip => "{height(track, tip)}").join(" ")
    == "3.3 1.4 1.4 1.4 1.4 3.3 1.4 3.3 1.4 3.3 1.4 3.3 1.4 3.3 1.4 1.4 1.4 3.3"
}
