// Sets text along a scale, wherever there's still room for it.
import ./drawings { Font, Ink, Shape, Words }
import ./lanes { Lane, Span }
import ./scales { Offset }
import ./tracks { Track }

// The clear space on each side of a label.
const padding = 0.3

// How far the numerals at the ends of a straight scale may stick out.
const overhang = 3.5

// The distance from a ring's title to its starting mark, which clears a numeral of two digits.
const ring_title_space = 2.3

// A ring's title, which may have to move. `index` is its place among the shapes.
data RingTitle { text: Text, ink: Ink, index: Int, span: Span }

pub type Labels {
  pub readonly track: Track,
  lane: Lane,
  ring_title: RingTitle? = none,
  pub readonly shapes: List<Shape>,
}

pub fn Labels.new(track: Track) -> Labels {
  Labels {
    track,
    lane: Lane.new(lanes.span(-overhang, track.lane_length() + overhang)),
    shapes: [],
  }
}

// The distance from the starting mark to a place, along the labels.
pub fn Labels.distance(self, place: Offset) -> F64 { tracks.fraction(place) * @track.lane_length() }

// Centers the text at a distance from the starting mark. Returns false if there's no room.
pub fn Labels.add(edit self, text: Str, font: Font, ink: Ink, distance: F64) -> Bool {
  if not (@track.holds(text, font) and @reserve(font.width_of(text), distance)) { return false }
  @draw(text, font, ink, distance)
  true
}

// A mark keeps its room even without a numeral, so that it can't seem to have its neighbor's.
// Returns false if there's no room.
pub fn Labels.add_at_mark(edit self, numeral: Text?, ink: Ink, place: Offset) -> Bool {
  (distance, width) = (@distance(place), numeral.map(text => Font.numeral.width_of(text)) else 0.0)
  has_room = if numeral is some(text) {
    @add(text, :numeral, ink, distance)
  } else {
    @reserve(width, distance)
  }

  // A ring's lane begins and ends at its mark, so that takes room at both.
  has_room and (@track.spine is :line(_, _) or @reserve(width, @track.lane_length()))
}

// Puts the scale's title before its starting mark. A straight scale has its formula at its end too.
pub fn Labels.add_title(edit self, title: Str, formula: Str, ink: Ink) -> Bool {
  length = @track.lane_length()
  half_title = Font.title.width_of(title) / 2.0
  if @track.spine is :ring(_, _) {
    distance = length - ring_title_space - half_title
    if not @add(title, :title, ink, distance) { return false }
    span = span_of(Font.title.width_of(title), distance)
    @ring_title = RingTitle { text: title, ink, index: @shapes.size - 1, span }
    return true
  }

  @draw(title, :title, ink, -overhang - half_title)
  @draw(formula, :small, ink, length + overhang + Font.small.width_of(formula) / 2.0)
  true
}

pub fn Labels.has_ring_title(self) -> Bool { @ring_title is not none }

// Moves a ring's title to another spot, if there is one and nothing else keeps a constant's name
// from that distance.
pub fn Labels.move_title_for(edit self, name: Str, distance: F64) {
  title = @ring_title else return
  wanted = span_of(Font.constant.width_of(name), distance)
  is_in_the_way = title.span.start < wanted.end and wanted.start < title.span.end
  if not (is_in_the_way and @track.holds(name, :constant)) { return }

  var trial = copy @lane
  trial.release(title.span)
  if not trial.reserve(wanted) { return }
  length = lanes.span(0.0, @track.lane_length()).end
  span = trial.room_near_ends(title.span.end - title.span.start, length) else return

  @lane.release(title.span)
  if not @lane.reserve(span) { panic("it was free in the trial") }
  @shapes[title.index] = @words(title.text, :title, title.ink, span.middle())
  @ring_title = RingTitle { ..title, span }
}

fn Labels.reserve(edit self, width: F64, distance: F64) -> Bool {
  @lane.reserve(span_of(width, distance))
}

fn span_of(width: F64, distance: F64) -> Span {
  reach = width / 2.0 + padding
  lanes.span(distance - reach, distance + reach)
}

fn Labels.draw(edit self, text: Str, font: Font, ink: Ink, distance: F64) {
  @shapes.push(@words(text, font, ink, distance))
}

fn Labels.words(self, text: Str, font: Font, ink: Ink, distance: F64) -> Shape {
  along = distance / @track.lane_length()
  at = @track.point(along, @track.baseline(font))
  :words(Words { text, font, ink, at, turn: @track.turn(along) })
}
