// Draws one scale on its track.
import ./constants { Constant }
import ./drawings { Part, Pen, Shape }
import ./grades { Grade }
import ./graduations
import ./labels { Labels }
import ./numerals
import ./refusals { Refusal }
import ./scales { Offset, Scale, full_length }
import ./sizes { MinGap }
import ./tracks { Track, label_height }

// What all the scales of a rule have in common.
pub data Style { min_gap: MinGap, constants: List<Constant> = [] }

pub fn engrave(edit part: Part, scale: Scale, track: Track, style: Style) {
  gap = track.gap(style.min_gap) else fail Refusal.too_crowded(scale)
  graduation = graduations.of_scale(scale, gap)
  ticks = graduation.ticks

  // Labels get their room in this order, so the most needed come first.
  var labels = Labels.new(track)
  has_room = numerals.add_ends(scale, ticks, edit labels)
    and labels.add_title(scale.title(), scale.formula, numerals.ink_of(scale))
  if not has_room { fail Refusal.no_room_for_numerals(scale) }
  large = numerals.add_large(scale, ticks, edit labels)
  wanted = style.constants.filter_map(constant => {
    (constant.name, scale.place(try constant.offset(scale.curve)))
  })

  var pointers = List<Shape>()
  for i, spot in labels.add_constants(wanted) {
    (name, place) = wanted[i]
    if spot is some(distance) {
      pointers.extend(pointer(track, place, distance))
    } else {
      part.omissions.push("there's no room for {name} on the {scale.title()} scale")
    }
  }

  small = numerals.add_small(scale, ticks, large, edit labels)

  // A tick with a numeral stands out, so that there's no doubt which one is meant.
  var tick_grades = grades.of_ticks(graduation)
  for index in large { tick_grades[index] = :tallest }
  for index in small {
    tick_grades[index] = grades.taller(tick_grades[index], :medium)
  }

  // The marks at the ends are always drawn, and stand for any ticks that are there. One without a
  // numeral is dashed, so that it isn't taken for the nearest round number.
  var shapes = track.marks().map(place => {
    is_numbered = numerals.is_mark_numbered(scale, ticks, track, place)
    stroke(if is_numbered { :tick } else { :dashed_tick }, track, place, :tallest)
  })

  for i, tick in ticks {
    if tick.offset == 0 or tick.offset == full_length { continue }
    shapes.push(stroke(:tick, track, scale.place(tick.offset), tick_grades[i]))
  }

  if not track.is_on_edge { shapes.push(track.spine_shape()) }
  shapes.extend(pointers)
  shapes.extend(labels.shapes)
  part.shapes.push(:group("scale {scale.title()}", shapes))
}

fn stroke(pen: Pen, track: Track, place: Offset, grade: Grade) -> Shape {
  fraction = tracks.fraction(place)
  :line(pen, track.point(fraction, track.foot()), track.point(fraction, grade.height))
}

// A constant's pointer starts above the short ticks, so that it isn't counted as one of them. Its
// top bends toward the name, which may have had to move aside.
fn pointer(track: Track, place: Offset, name_distance: F64) -> List<Shape> {
  along = tracks.fraction(place)
  bend = track.point(along, 3.0)
  [
    :line(:pointer, track.point(along, Grade.short.height + 0.2), bend),
    :line(:pointer, bend, track.point(name_distance / track.lane_length(), label_height - 0.2)),
  ]
}
