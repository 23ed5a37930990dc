// A callout marks a constant on a scale: its name among the labels, and a pointer to its place.
import ./constants { Constant }
import ./drawings { Shape }
import ./grades { Grade }
import ./labels { Labels }
import ./pointers { Pointer, Pointers }
import ./scales { Offset, Scale, full_length }
import ./tracks { Track, label_height }
import ./warnings

// How far a name may move from its place, in tenths of a millimeter.
const max_shift_tenths = 25

// The moves that a name tries in turn, in millimeters: 0, 0.1, -0.1, 0.2 and so on.
const shifts: List<F64> = List.filled_by(2 * max_shift_tenths + 1, i => {
  F64(if i % 2 == 1 { (i + 1) / 2 } else { -i / 2 }) / 10.0
})

// `distance` is from the starting mark to the name. It's none if the name has no room.
pub data Callout { name: Text, place: Offset, distance: F64? = none }

// Sets the names of the constants that the scale carries, in their order. A ring's title moves only
// if one of them needs that.
pub fn add(scale: Scale, wanted: [Constant], edit labels: Labels) -> List<Callout> {
  unplaced = wanted.filter_map(constant => {
    Callout { name: constant.name, place: scale.place(try constant.offset(scale.curve)) }
  })

  var layout = with_title_moving_last(unplaced, labels)

  // A name that stepped around the title may have taken a later one's room.
  if labels.has_ring_title() and layout.callouts.any(callout => not callout.is_shown()) {
    rival = with_title_moving_first(unplaced, labels)
    if rival.is_better_than(layout) { layout = rival }
  }

  labels = layout.labels
  layout.callouts
}

// A warning for each constant that's left off.
pub fn omissions(callouts: [Callout], scale: Scale) -> List<Text> {
  callouts
    .filter(callout => not callout.is_shown())
    .map(callout => warnings.no_room(callout.name, scale))
}

fn Callout.is_shown(self) -> Bool { @distance is not none }

// A pointer starts above the short ticks, so that it isn't counted as one of them. Its top bends
// toward the name, which may have had to move aside.
pub fn Callout.pointer_shapes(self, track: Track) -> List<Shape> {
  distance = @distance else return []
  along = tracks.fraction(@place)
  bend = track.point(along, 3.0)
  [
    :line(:pointer, track.point(along, Grade.short.height + 0.2), bend),
    :line(:pointer, bend, track.point(distance / track.lane_length(), label_height - 0.2)),
  ]
}

// One try at setting all the names.
data Layout { labels: Labels, pointers: Pointers = Pointers.new(), callouts: List<Callout> = [] }

// The title gives way only to a name that has no spot around it.
fn with_title_moving_last(unplaced: [Callout], labels: Labels) -> Layout {
  var layout = Layout { labels }
  for callout in unplaced {
    distance = layout.add_around_title(callout) else layout.add_moving_title(callout)
    layout.callouts.push(Callout { ..callout, distance })
  }

  layout
}

// The title gives way to any name that wants its spot.
fn with_title_moving_first(unplaced: [Callout], labels: Labels) -> Layout {
  var layout = Layout { labels }
  for callout in unplaced {
    distance = layout.add_moving_title(callout)
    layout.callouts.push(Callout { ..callout, distance })
  }

  layout
}

// The earliest constant that just one of the two shows decides.
fn Layout.is_better_than(self, other: Layout) -> Bool {
  for i, callout in @callouts {
    if callout.is_shown() != other.callouts[i].is_shown() { return callout.is_shown() }
  }

  false
}

// Sets a name at its nearest free spot, and returns that spot's distance.
fn Layout.add_around_title(edit self, callout: Callout) -> F64? {
  for spot in @spots_for(callout.place) {
    if @add_at(callout.name, spot) { return spot.distance }
  }

  none
}

// The same, but the title's spot counts as free if the title has another to go to.
fn Layout.add_moving_title(edit self, callout: Callout) -> F64? {
  for spot in @spots_for(callout.place) {
    @labels.move_title_for(callout.name, spot.distance)
    if @add_at(callout.name, spot) { return spot.distance }
  }

  none
}

// Where a name could go, and the pointer that it would have there.
data Spot { distance: F64, pointer: Pointer }

// The spots near a place that are in order with the names so far, nearest first.
fn Layout.spots_for(self, place: Offset) -> List<Spot> {
  claim every spot in result { @pointers.has_room_for(spot.pointer) }

  track = @labels.track
  (own_distance, length) = (@labels.distance(place), track.lane_length())
  (first, last) = @pointers.room_at(place)
  var spots = List<Spot>()
  spots.reserve(shifts.size)
  for shift in shifts {
    // Across a ring's starting mark, the distance starts again, but the tip counts on.
    distance = track.on_lane(own_distance + shift) else continue
    pointer = Pointer { place, tip: billionths((own_distance + shift) / length) }
    if first <= pointer.tip <= last { spots.push(Spot { distance, pointer }) }
  }

  spots
}

fn billionths(share: F64) -> Int {
  (share * F64(full_length)).round().to_int() else panic("a scale has a length")
}

fn Layout.add_at(edit self, name: Str, spot: Spot) -> Bool {
  proved require @pointers.has_room_for(spot.pointer)
  claim result or @pointers == old @pointers

  if not @labels.add(name, :constant, :blue, spot.distance) { return false }
  @pointers.add(spot.pointer)
  true
}
