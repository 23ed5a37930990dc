// Sets text along a scale, wherever there's still room for it.
import ./drawings { Font, Ink, Shape, Words }
import ./lanes { Lane }
import ./scales { Offset }
import ./tracks { Track }

// The clear space on each side of a label.
const padding = 0.3

// How far the numerals at the ends of a straight scale may stick out.
const overhang = 3.5

// The distance from a ring's name to its starting mark, which clears a numeral of two digits.
const ring_title_space = 2.3

// How far a constant's name may move from its pointer, in tenths of a millimeter.
const max_shift_tenths = 25

pub type Labels { track: Track, lane: Lane, pub readonly shapes: List<Shape> }

pub fn Labels.new(track: Track) -> Labels {
  Labels {
    track,
    lane: Lane.new(lanes.span(-overhang, track.lane_length() + overhang)),
    shapes: [],
  }
}

// The distance from the starting mark to a place, along the labels.
pub fn Labels.distance(self, place: Offset) -> F64 { tracks.fraction(place) * @track.lane_length() }

// Centers the text at a distance from the starting mark. Returns false if there's no room.
pub fn Labels.add(edit self, text: Str, font: Font, ink: Ink, distance: F64) -> Bool {
  if not (@track.holds(text, font) and @reserve(font.width_of(text), distance)) { return false }
  if text != "" { @draw(text, font, ink, distance) }
  true
}

// Sets the text as near to a distance as there's room, and returns where that was.
pub fn Labels.add_near(edit self, text: Str, font: Font, ink: Ink, distance: F64) -> F64? {
  for tenths in 0..=max_shift_tenths {
    for sign in [1.0, -1.0] {
      shifted = @track.on_lane(distance + sign * F64(tenths) / 10.0) else continue
      if @add(text, font, ink, shifted) { return shifted }
    }
  }

  none
}

// Numbers the marks, of which the first is the one at the scale's low end. A mark whose text is
// empty still keeps its room, so that it can't seem to have its neighbor's numeral.
pub fn Labels.add_ends(edit self, ends: [(Offset, Text); 2], ink: Ink) -> Bool {
  [(low, low_text), (high, high_text)] = ends
  if @track.spine is :line(_, _) {
    return @add(low_text, :numeral, ink, @distance(low))
      and @add(high_text, :numeral, ink, @distance(high))
  }

  // A ring has one numeral for both, which takes room at each end of the lane.
  text = if low_text != "" { low_text } else { high_text }
  @add(text, :numeral, ink, 0.0) and @reserve(Font.numeral.width_of(text), @track.lane_length())
}

// Puts the scale's name before its starting mark. A straight scale has its formula at its end too.
pub fn Labels.add_names(edit self, title: Str, formula: Str, ink: Ink) -> Bool {
  length = @track.lane_length()
  half_title = Font.title.width_of(title) / 2.0
  if @track.spine is :ring(_, _) {
    return @add(title, :title, ink, length - ring_title_space - half_title)
  }

  @draw(title, :title, ink, -overhang - half_title)
  @draw(formula, :small, ink, length + overhang + Font.small.width_of(formula) / 2.0)
  true
}

fn Labels.reserve(edit self, width: F64, distance: F64) -> Bool {
  reach = width / 2.0 + padding
  @lane.reserve(lanes.span(distance - reach, distance + reach))
}

fn Labels.draw(edit self, text: Str, font: Font, ink: Ink, distance: F64) {
  along = distance / @track.lane_length()
  at = @track.point(along, @track.baseline(font))
  @shapes.push(:words(Words { text, font, ink, at, turn: @track.turn(along) }))
}
