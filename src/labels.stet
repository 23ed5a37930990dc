// Sets text along a scale, wherever there's still room for it.
import ./drawings { Font, Ink, Shape, Words }
import ./lanes { Lane, Span }
import ./pointers { Pointer, Pointers }
import ./scales { Offset, full_length }
import ./tracks { Track }

// The clear space on each side of a label.
const padding = 0.3

// How far the numerals at the ends of a straight scale may stick out.
const overhang = 3.5

// The distance from a ring's title to its starting mark, which clears a numeral of two digits.
const ring_title_space = 2.3

// How far a constant's name may move from its pointer, in tenths of a millimeter.
const max_shift_tenths = 25

// A ring's title, which may have to move. `index` is its place among the shapes.
data RingTitle { text: Text, ink: Ink, index: Int, span: Span }

pub type Labels {
  track: Track,
  lane: Lane,
  ring_title: RingTitle? = none,
  pointers: Pointers = Pointers.new(),
  pub readonly shapes: List<Shape>,
}

pub fn Labels.new(track: Track) -> Labels {
  Labels {
    track,
    lane: Lane.new(lanes.span(-overhang, track.lane_length() + overhang)),
    shapes: [],
  }
}

// The distance from the starting mark to a place, along the labels.
pub fn Labels.distance(self, place: Offset) -> F64 { tracks.fraction(place) * @track.lane_length() }

// Centers the text at a distance from the starting mark. Returns false if there's no room.
pub fn Labels.add(edit self, text: Str, font: Font, ink: Ink, distance: F64) -> Bool {
  if not (@track.holds(text, font) and @reserve(font.width_of(text), distance)) { return false }
  if text != "" { @draw(text, font, ink, distance) }
  true
}

// Sets the name of each constant near its place, and moves a ring's title only if one needs that.
// Returns the distance of each from the starting mark, or none for one that had no room.
pub fn Labels.add_constants(edit self, wanted: [(Text, Offset)]) -> List<F64?> {
  var retry = copy self
  spots = wanted.map(((text, place)) => {
    @add_near(text, place, may_move_title: false) else @add_near(text, place, may_move_title: true)
  })

  if @ring_title is none or spots.all(spot => spot is not none) { return spots }

  // A constant that stepped around the ring's title may have taken a later one's room. So try again
  // with the title giving way at once. The earliest constant that just one try shows decides.
  retried = wanted.map(((text, place)) => retry.add_near(text, place, may_move_title: true))
  if retried.map(spot => spot is not none) <= spots.map(spot => spot is not none) { return spots }
  self = retry
  retried
}

// Sets a constant's name as near to its place as there's room, and returns where that was. A spot
// that's out of order with another constant's name has no room.
fn Labels.add_near(edit self, text: Str, place: Offset, may_move_title: Bool) -> F64? {
  distance = @distance(place)
  (first, last) = @pointers.room_at(place)
  for tenths in 0..=max_shift_tenths {
    for sign in [1.0, -1.0] {
      spot = distance + sign * F64(tenths) / 10.0
      shifted = @track.on_lane(spot) else continue
      tip = @billionths(spot)
      if tip < first or tip > last { continue }
      if may_move_title { @move_title_for(text, :constant, shifted) }
      if @add(text, :constant, :blue, shifted) {
        @pointers.add(Pointer { place, tip })
        return shifted
      }
    }
  }

  none
}

// A distance along the labels, as a share of the scale's length.
fn Labels.billionths(self, distance: F64) -> Int {
  share = distance / @track.lane_length()
  (share * F64(full_length)).round().to_int() else panic("a scale has a length")
}

// Moves a ring's title to another spot, if there is one and nothing else keeps the text from here.
fn Labels.move_title_for(edit self, text: Str, font: Font, distance: F64) {
  title = @ring_title else return
  wanted = span_of(font.width_of(text), distance)
  is_in_the_way = title.span.start < wanted.end and wanted.start < title.span.end
  if not (is_in_the_way and @track.holds(text, font)) { return }

  var trial = copy @lane
  trial.release(title.span)
  if not trial.reserve(wanted) { return }
  length = lanes.span(0.0, @track.lane_length()).end
  span = trial.room_near_ends(title.span.end - title.span.start, length) else return

  @lane.release(title.span)
  if not @lane.reserve(span) { panic("it was free in the trial") }
  @shapes[title.index] = @words(title.text, :title, title.ink, span.middle())
  @ring_title = RingTitle { ..title, span }
}

// Numbers the marks, of which the first is the one at the scale's low end. A mark whose text is
// empty still keeps its room, so that it can't seem to have its neighbor's numeral.
pub fn Labels.add_ends(edit self, ends: [(Offset, Text); 2], ink: Ink) -> Bool {
  [(low, low_text), (high, high_text)] = ends
  if @track.spine is :line(_, _) {
    return @add(low_text, :numeral, ink, @distance(low))
      and @add(high_text, :numeral, ink, @distance(high))
  }

  // A ring has one numeral for both, which takes room at each end of the lane.
  text = if low_text != "" { low_text } else { high_text }
  @add(text, :numeral, ink, 0.0) and @reserve(Font.numeral.width_of(text), @track.lane_length())
}

// Puts the scale's title before its starting mark. A straight scale has its formula at its end too.
pub fn Labels.add_title(edit self, title: Str, formula: Str, ink: Ink) -> Bool {
  length = @track.lane_length()
  half_title = Font.title.width_of(title) / 2.0
  if @track.spine is :ring(_, _) {
    distance = length - ring_title_space - half_title
    if not @add(title, :title, ink, distance) { return false }
    span = span_of(Font.title.width_of(title), distance)
    @ring_title = RingTitle { text: title, ink, index: @shapes.size - 1, span }
    return true
  }

  @draw(title, :title, ink, -overhang - half_title)
  @draw(formula, :small, ink, length + overhang + Font.small.width_of(formula) / 2.0)
  true
}

fn Labels.reserve(edit self, width: F64, distance: F64) -> Bool {
  @lane.reserve(span_of(width, distance))
}

fn span_of(width: F64, distance: F64) -> Span {
  reach = width / 2.0 + padding
  lanes.span(distance - reach, distance + reach)
}

fn Labels.draw(edit self, text: Str, font: Font, ink: Ink, distance: F64) {
  @shapes.push(@words(text, font, ink, distance))
}

fn Labels.words(self, text: Str, font: Font, ink: Ink, distance: F64) -> Shape {
  along = distance / @track.lane_length()
  at = @track.point(along, @track.baseline(font))
  :words(Words { text, font, ink, at, turn: @track.turn(along) })
}
