// Which marks are dashed. All else that a scale draws is tested beside the module that decides it.
import server/scenarios { run_command }
import ./inspection { is_at, lines_of, shapes_of, words_of }
import ./main { with_tool }
import ./samples { Sample, engraved_on, line, ring }

fn expect_dashed_marks(track: Track, scale: Scale, part: Part) {
  places: List<F64> = match (track.spine, scale) {
    (:line(_, _), :s | :t | :ll2) | (:ring(_, _), :st | :ll1) => [0.0]
    (:line(_, _), :ll3) => [1.0]
    (:line(_, _), :st | :ll1) => [0.0, 1.0]
    else => []
  }

  shapes = shapes_of(part, scale)
  dashed = lines_of(shapes, :dashed_tick)
  expect dashed.size == places.size
  for i, place in places { expect is_at(track, dashed[i].1, place) }

  // Those are just the marks that have no numeral.
  marks: List<F64> = if track.spine is :ring(_, _) { [0.0] } else { [0.0, 1.0] }
  for place in marks {
    expect places.has(place) == words_of(shapes).all(words => not is_at(track, words.at, place))
  }
}

test "on each scale, the marks without a numeral are dashed, and nothing else is" {
  (track, scale) = (each(line(100), ring(47.4, :below)), each(Scale.all))
  expect_dashed_marks(track, scale, engraved_on(track, scale, Style { min_gap: 2.5 }))
}

test "the same marks are dashed on a track of any size" (sample: Sample) {
  if sample.engraved() is some(part) { expect_dashed_marks(sample.track(), sample.scale, part) }
}

fn dashed_marks(arguments: Str) -> Int {
  run_command(arguments).stdout
    .lines()
    .count(line => line.contains(`"tick"`) and line.contains("dasharray"))
}

test "only the marks without a numeral are dashed, and the listings don't show it" with scenarios {
  with_tool(() => {
    expect dashed_marks("straight") == 1
    expect dashed_marks("circular -c g=9.81") == 0
    expect dashed_marks("straight --slide T,ST,LL3,C --part slide") == 4
    expect run_command("stretches T -l 100 -g 2.5").stdout == """
      from        to          step        divisions
      6.5         9           0.5         5
      9           10          1           1
      10          40          2           15
      40          45          5           1

      """
  })
}
