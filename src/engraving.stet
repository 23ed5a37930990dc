// Draws one scale on its track.
import ./callouts
import ./constants { Constant }
import ./drawings { Part, Pen, Shape }
import ./grades { Grade }
import ./graduations
import ./labels { Labels }
import ./numerals
import ./refusals { Refusal }
import ./scales { Offset, Scale, full_length }
import ./sizes { MinGap }
import ./tracks { Track }
import ./warnings

// What all the scales of a rule have in common.
pub data Style { min_gap: MinGap, constants: List<Constant> = [] }

pub fn engrave(edit part: Part, scale: Scale, track: Track, style: Style) {
  gap = track.gap(style.min_gap) else fail Refusal.too_crowded(scale)
  graduation = graduations.of_scale(scale, gap)
  ticks = graduation.ticks

  // Labels get their room in this order, so the most needed come first.
  var labels = Labels.new(track)
  has_room = numerals.add_ends(scale, ticks, edit labels)
    and labels.add_title(scale.title(), scale.formula, numerals.ink_of(scale))
  if not has_room { fail Refusal.no_room_for_numerals(scale) }
  large = numerals.add_large(scale, ticks, edit labels)
  marked = callouts.add(scale, style.constants, edit labels)
  for callout in marked {
    if not callout.is_shown() { part.omissions.push(warnings.no_room(callout.name, scale)) }
  }

  small = numerals.add_small(scale, ticks, large, edit labels)

  // A tick with a numeral stands out, so that there's no doubt which one is meant.
  var tick_grades = grades.of_ticks(graduation)
  for index in large { tick_grades[index] = :tallest }
  for index in small {
    tick_grades[index] = grades.taller(tick_grades[index], :medium)
  }

  // The marks at the ends are always drawn, and stand for any ticks that are there. One without a
  // numeral is dashed, so that it isn't taken for the nearest round number.
  var shapes = track.marks().map(place => {
    is_numbered = numerals.is_mark_numbered(scale, ticks, track, place)
    stroke(if is_numbered { :tick } else { :dashed_tick }, track, place, :tallest)
  })

  for i, tick in ticks {
    if tick.offset == 0 or tick.offset == full_length { continue }
    shapes.push(stroke(:tick, track, scale.place(tick.offset), tick_grades[i]))
  }

  if not track.is_on_edge { shapes.push(track.spine_shape()) }
  for callout in marked { shapes.extend(callout.pointer(track)) }
  shapes.extend(labels.shapes)
  part.shapes.push(:group("scale {scale.title()}", shapes))
}

fn stroke(pen: Pen, track: Track, place: Offset, grade: Grade) -> Shape {
  fraction = tracks.fraction(place)
  :line(pen, track.point(fraction, track.foot()), track.point(fraction, grade.height))
}
