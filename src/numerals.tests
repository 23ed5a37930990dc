// Which ticks get a numeral, and that each is read as its tick's value.
import server/scenarios { CommandResult, read_file, run_command }
import ./drawings { Part, Words }
import ./engraving { Style }
import ./inspection { is_at, shapes_of, ticks_in, words_of }
import ./main { with_tool }
import ./printed { prose_in }
import ./samples {
  Sample, UsualGap, UsualLength, engraved, engraved_on, engraved_part, line, read_out, ring,
  rising_numerals,
}
import ./sizes { Extent, MinGap }

test "numerals are shortened" {
  expect read_out(:c, 250)
    == "C 1 .1 .2 .3 .4 .5 .6 .7 .8 .9 2 .5 3 .5 4 .5 5 .5 6 .5 7 .5 8 .5 9 .5 10 x"
  expect read_out(:l, 90) == "L 0 .1 .2 .3 .4 .5 .6 .7 .8 .9 1 log x"
  expect read_out(:l, 100).starts_with("L 0 .05 .1 .15 .2 ")
  expect read_out(:k, 250)
    == "K 1 .5 2 .5 3 4 5 6 7 8 9 10 15 2 25 3 4 5 6 7 8 9 100 150 2 250 3 4 5 6 7 8 1000 x³"
  expect read_out(:ll3, 250).starts_with("LL3 e 3 ")
  expect read_out(:ll3, 250).ends_with(" 1k 2k 3k 5k 10k e^x")
  expect read_out(:st, 150).starts_with("ST 0.6 0.7 0.8 0.9 1 .5 2 ")
}

test "whether K's small numerals have room goes by what's written at each tick" {
  // Here 19 and 19.5 are 5.6 mm apart, and a numeral as wide as 19.5 needs 6 mm.
  expect read_out(:k, 1500).contains(" 10 11 12 13 14 15 16 17 18 19 2 21 ")
  expect read_out(:k, 1700).contains(" 10 10.5 11 11.5 ")

  // Here 150 and 200 are 5.2 mm apart, which is enough for the 2 that stands for 200.
  expect read_out(:k, 125).contains(" 100 150 2 3 ")
  expect read_out(:k, 119).contains(" 100 2 3 ")
}

test "a small numeral needs room only for its shortened form" {
  // Here 1.95 and 1.9 are 5.6 mm apart, which is enough for .95, but not for 1.95.
  expect read_out(:c, 500)
    .starts_with("C 1 .05 .1 .15 .2 .25 .3 .35 .4 .45 .5 .55 .6 .65 .7 .75 .8 .85 .9 .95 2 ")
}

test "an inverted scale is numbered from right to left, in red" {
  expect read_out(:ci, 100) == "CI 10 9 8 7 6 5 4 .5 3 .5 2 .5 1 1/x"
  expect words_of(engraved(:ci, 100)).all(words => words.ink is :red)
}

test "a short scale keeps its roundest numerals" {
  expect read_out(:a, 30) == "A 1 2 3 5 10 20 50 100 x²"
}

test "a scale that's too short for the numerals at its ends is refused" {
  expect engraved(:l, 2) fails :no_room_for_numerals(:l)
}

// Reads a numeral as a student would, who has just passed a large one for `previous`. She reads
// small ones the same way on every scale.
fn read_numeral(scale: Scale, words: Words, previous: Value) -> Value? {
  text = words.text
  if text.strip_suffix("k") is some(thousands) { return (try Value.read(thousands)) * 1000 }
  value = try Value.read(if text.starts_with(".") { "0{text}" } else { Text(text) })
  if text.starts_with(".") and previous >= 1 { return previous + value }
  if scale is not :k or words.font is :small or value >= 10 { return value }
  value * if previous >= 100 { 100 } else if previous >= 10 { 10 } else { 1 }
}

fn expect_true_numerals(track: Track, scale: Scale, part: Part) {
  shapes = shapes_of(part, scale)
  tips = ticks_in(shapes).map(((_, tip)) => tip)
  var previous: Value = 0
  for words in rising_numerals(track, scale, shapes) {
    value: Value? = if words.text == "e" { none } else { read_numeral(scale, words, previous) }
    offset = if value is some(number) {
      scale.curve.offset(number) else panic("{words.text} is on the scale")
    } else {
      expect words.text == "e" and scale is :ll2 | :ll3
      if scale is :ll2 { full_length } else { 0 }
    }

    place = F64(scale.place(offset)) / 1e9
    expect is_at(track, words.at, place) and tips.any(tip => is_at(track, tip, place))
    if words.font is :numeral and offset < full_length { previous = value else 0 }
  }
}

test "a scale of up to a meter has five numerals or more, and each reads as its tick's value" (
  scale: Scale,
  length: UsualLength,
  min_gap: UsualGap,
) {
  part = engraved_part(scale, length, Style { min_gap })
  expect rising_numerals(line(length), scale, shapes_of(part, scale)).size >= 5
  expect_true_numerals(line(length), scale, part)
}

test "on a ring or a cramped scale too, each numeral reads as its tick's value" (sample: Sample) {
  if sample.engraved() is some(part) { expect_true_numerals(sample.track(), sample.scale, part) }
}

test "on a long scale, the finer rows of small numerals read as their ticks' values too" {
  (scale, length) = (each(Scale.all), each(Extent(500), Extent(2000), Extent(10_000)))
  expect_true_numerals(line(length), scale, engraved_part(scale, length, Style { min_gap: 4 }))
}

test "a last tick that had no room for a large numeral isn't numbered as a tail" {
  // Its 5 was once written as 1, which is what it adds to the 4 before it.
  (track, min_gap) = each((ring(17.3, :above), MinGap(3.11)), (ring(26.8, :below), MinGap(4.33)))
  on_edge = Track { ..track, is_on_edge: true }
  part = engraved_on(on_edge, :st, Style { min_gap })
  texts = rising_numerals(on_edge, :st, shapes_of(part, :st)).map(words => words.text)
  expect texts.join(" ").ends_with(" 3 .5 4 .5 5")
  expect_true_numerals(on_edge, :st, part)
}

test "K leaves out a bare digit if there was no room for its power of ten" {
  // At 8 mm, the 2 for 20 once came straight after the 1.
  expect read_out(:k, 8, min_gap: 0.2) == "K 1 8 1000 x³"
  for quarters in 24..=60 {
    length = sizes.Mm.units(250 * quarters)
    expect_true_numerals(line(length), :k, engraved_part(:k, length, Style { min_gap: 0.2 }))
  }
}

test "a 500 mm C scale is numbered by .05 from 1 to 2" with scenarios {
  with_tool(() => {
    expect run_command("straight -l 500 --slide C -p slide -o long.svg") == CommandResult {}

    // Small numerals are drawn last, after the constants.
    expect prose_in(read_file("long.svg") else panic("it was saved"))
      .contains(" π e .05 .1 .15 .2 .25 .3 .35 .4 .45 .5 .55 .6 .65 .7 .75 .8 .85 .9 .95 .1 .2 ")
  })
}
