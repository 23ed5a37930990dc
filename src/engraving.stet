// Draws one scale on its track.
import ./callouts { Callout }
import ./constants { Constant }
import ./drawings { Part, Pen, Shape }
import ./grades { Grade }
import ./graduations { Tick }
import ./labels { Labels }
import ./numerals { Mark }
import ./refusals { Refusal }
import ./scales { Offset, Scale, full_length }
import ./sizes { MinGap }
import ./tracks { Track }

// What all the scales of a rule have in common.
pub data Style { min_gap: MinGap, constants: List<Constant> = [] }

pub fn engrave(edit part: Part, scale: Scale, track: Track, style: Style) {
  gap = track.gap(style.min_gap) else fail Refusal.too_crowded(scale)
  graduation = graduations.of_scale(scale, gap)
  lettering = Lettering(scale, graduation.ticks, track, style.constants)
  tick_grades = grades.of_numbered_ticks(graduation, lettering.large, lettering.small)

  var shapes = mark_strokes(lettering.marks, track)
  shapes.append(tick_strokes(scale, graduation.ticks, tick_grades, track))
  if not track.is_on_edge { shapes.push(track.spine_shape()) }
  for callout in lettering.callouts { shapes.append(callout.pointer_shapes(track)) }
  shapes.extend(lettering.labels.shapes)

  part.shapes.push(:group("scale {scale.title()}", shapes))
  part.omissions.append(callouts.omissions(lettering.callouts, scale))
}

// All the text of a scale. `large` and `small` are the indexes of the ticks that got a numeral.
data Lettering {
  labels: Labels,
  marks: List<Mark>,
  large: List<Int>,
  callouts: List<Callout>,
  small: List<Int>,
}

// Labels get their room in this order, so the most needed come first.
fn Lettering.new(scale: Scale, ticks: [Tick], track: Track, wanted: [Constant]) -> Lettering {
  var labels = Labels.new(track)
  marks = numerals.marks_of(scale, ticks, track)
  has_room = numerals.add_marks(scale, marks, edit labels)
    and labels.add_title(scale.title(), scale.formula, numerals.ink_of(scale))
  if not has_room { fail Refusal.no_room_for_numerals(scale) }

  large = numerals.add_large(scale, ticks, edit labels)
  marked = callouts.add(scale, wanted, edit labels)
  small = numerals.add_small(scale, ticks, large, edit labels)
  Lettering { labels, marks, large, callouts: marked, small }
}

// A mark without a numeral is dashed, so that it isn't taken for the nearest round number.
fn mark_strokes(marks: [Mark], track: Track) -> List<Shape> {
  marks.sorted_by(mark => mark.place).map(mark => {
    stroke(if mark.numeral is none { :dashed_tick } else { :tick }, track, mark.place, :tallest)
  })
}

// The marks at the ends are always drawn, and stand for any ticks that are there.
fn tick_strokes(scale: Scale, ticks: [Tick], tick_grades: [Grade], track: Track) -> List<Shape> {
  var strokes = List<Shape>()
  for i, tick in ticks {
    if tick.offset == 0 or tick.offset == full_length { continue }
    strokes.push(stroke(:tick, track, scale.place(tick.offset), tick_grades[i]))
  }

  strokes
}

fn stroke(pen: Pen, track: Track, place: Offset, grade: Grade) -> Shape {
  fraction = tracks.fraction(place)
  :line(pen, track.point(fraction, track.foot()), track.point(fraction, grade.height))
}
