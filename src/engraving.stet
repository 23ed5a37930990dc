// Draws one scale on its track.
import ./drawings { Shape }
import ./grades { Grade }
import ./graduations
import ./labels { Labels }
import ./numerals
import ./refusals { Refusal }
import ./scales { Offset, Scale, full_length }
import ./sizes { MinGap }
import ./tracks { Track }

pub fn engrave(scale: Scale, track: Track, min_gap: MinGap) -> Shape {
  gap = track.gap(min_gap) else fail Refusal.too_crowded(scale)
  graduation = graduations.of_scale(scale, gap)
  ticks = graduation.ticks

  // Labels get their room in this order, so the most needed come first.
  var labels = Labels.new(track)
  has_room = numerals.add_ends(scale, ticks, edit labels)
    and labels.add_names(scale.title(), scale.formula, numerals.ink_of(scale))
  if not has_room { fail Refusal.no_room_for_numerals(scale) }
  large = numerals.add_large(scale, ticks, edit labels)
  small = numerals.add_small(scale, ticks, large, edit labels)

  // A tick with a numeral stands out, so that there's no doubt which one is meant.
  var tick_grades = grades.of_ticks(graduation)
  for index in large { tick_grades[index] = :tallest }
  for index in small {
    tick_grades[index] = grades.taller(tick_grades[index], :medium)
  }

  // The marks at the ends are always drawn, and stand for any ticks that are there.
  var shapes = track.marks().map(place => stroke(track, place, :tallest))
  for i, tick in ticks {
    if tick.offset == 0 or tick.offset == full_length { continue }
    shapes.push(stroke(track, scale.place(tick.offset), tick_grades[i]))
  }

  if not track.is_on_edge { shapes.push(track.spine_shape()) }
  shapes.extend(labels.shapes)
  :group("scale {scale.title()}", shapes)
}

fn stroke(track: Track, place: Offset, grade: Grade) -> Shape {
  fraction = tracks.fraction(place)
  :line(:tick, track.point(fraction, track.foot()), track.point(fraction, grade.height))
}
