// Draws one scale on its track.
import ./drawings { Shape }
import ./grades { Grade }
import ./graduations
import ./scales { Offset, Scale, full_length }
import ./sizes { MinGap }
import ./tracks { Track }

pub fn engrave(scale: Scale, track: Track, min_gap: MinGap) -> Shape {
  graduation = graduations.of_scale(scale, track.gap(min_gap))
  tick_grades = grades.of_ticks(graduation)

  // The marks at the ends are always drawn, and stand for any ticks that are there.
  var shapes = [0, full_length].map(place => stroke(track, place, :tallest))
  for i, tick in graduation.ticks {
    if tick.offset == 0 or tick.offset == full_length { continue }
    shapes.push(stroke(track, scale.place(tick.offset), tick_grades[i]))
  }

  if not track.is_on_edge { shapes.push(track.spine_shape()) }
  :group("scale {scale.title()}", shapes)
}

fn stroke(track: Track, place: Offset, grade: Grade) -> Shape {
  :line(:tick, track.point(place, track.foot()), track.point(place, grade.height))
}
