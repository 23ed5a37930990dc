// Sets text along a scale, wherever there's still room for it.
import ./drawings { Font, Ink, Shape, Words }
import ./lanes { Lane }
import ./scales { Offset }
import ./tracks { Track, label_height }

// The clear space on each side of a label.
const padding = 0.3

// How far the numerals at the ends of a straight scale may stick out.
const overhang = 3.5

pub type Labels { track: Track, lane: Lane, pub readonly shapes: List<Shape> }

pub fn Labels.new(track: Track) -> Labels {
  Labels {
    track,
    lane: Lane.new(lanes.span(-overhang, track.lane_length() + overhang)),
    shapes: [],
  }
}

// The distance from the starting mark to a place, along the labels.
pub fn Labels.distance(self, place: Offset) -> F64 { tracks.fraction(place) * @track.lane_length() }

// Centers the text at a distance from the starting mark if there's room, and says whether there
// was.
pub fn Labels.add(edit self, text: Str, font: Font, ink: Ink, distance: F64) -> Bool {
  reach = font.width_of(text) / 2.0 + padding
  if not @lane.reserve(lanes.span(distance - reach, distance + reach)) { return false }
  if text != "" { @draw(text, font, ink, distance) }
  true
}

// Puts the scale's name before its starting mark, and its formula after its end.
pub fn Labels.add_names(edit self, title: Str, formula: Str, ink: Ink) {
  @draw(title, :title, ink, -overhang - Font.title.width_of(title) / 2.0)
  @draw(formula, :small, ink, @track.lane_length() + overhang + Font.small.width_of(formula) / 2.0)
}

fn Labels.draw(edit self, text: Str, font: Font, ink: Ink, distance: F64) {
  // Text stands on its baseline, which is its far side if it's below the ticks.
  height = label_height + if @track.side is :below { font.cap_height() } else { 0.0 }
  at = @track.point(distance / @track.lane_length(), height)
  @shapes.push(:words(Words { text, font, ink, at }))
}
