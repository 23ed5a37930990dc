// A track is the strip of card that one scale is drawn on.
import math { tau }
import ./drawings { Font, Point, Shape }
import ./grades { Grade }
import ./scales { Offset, full_length }
import ./sizes { Extent, MinGap }
import ./stretches { Gap }

// The room that a scale takes, from the foot of its ticks to beyond its numerals.
pub const breadth = 7.2

// The distance from the spine to the near side of the labels.
pub const label_height = 3.8

// How far ticks run past an edge.
pub const foot_length = 0.8

// The line that the ticks stand on. A ring starts at its top, and runs clockwise.
pub type Spine = line(start: Point, length: Extent) | ring(center: Point, radius: F64)

// The way that the ticks point, as someone who reads the numerals sees it. Above a ring is
// outside it.
pub table Side | sign: F64 {
  above        | 1.0
  below        | -1.0
}

// `is_on_edge` says that the spine is where the fixed and the sliding part meet.
pub data Track { spine: Spine, side: Side, is_on_edge: Bool }

// The height at which ticks begin. At an edge they start a little beyond it, so that a cut that
// strays, or a slide that has some play, leaves no blank strip between the two scales.
pub fn Track.foot(self) -> F64 {
  if @is_on_edge { -foot_length } else { 0.0 }
}

pub fn fraction(place: Offset) -> F64 { F64(place) / F64(full_length) }

// The point that's a part of the way along, and `height` from the spine on the side of the ticks.
pub fn Track.point(self, along: F64, height: F64) -> Point {
  match @spine {
    :line(start, length) => Point {
      x: start.x + along * F64(length),
      y: start.y - height * @side.sign,
    }
    :ring(center, radius) => {
      reach = radius + height * @side.sign
      Point { x: center.x + reach * (tau * along).sin(), y: center.y - reach * (tau * along).cos() }
    }
  }
}

// How far text is turned there, so that it's upright beside its tick.
pub fn Track.turn(self, along: F64) -> F64 {
  if @spine is :ring(_, _) { along } else { 0.0 }
}

// Text stands on its baseline, which is its far side if it's below the ticks.
pub fn Track.baseline(self, font: Font) -> F64 {
  label_height + if @side is :below { font.cap_height() } else { 0.0 }
}

// A label is straight, so on a ring its ends stray outward: into the next scale if it's above the
// ticks, and into the ticks if it's below them. This says whether it stays clear of both.
pub fn Track.holds(self, text: Str, font: Font) -> Bool {
  :ring(_, radius) = @spine else return true
  top = radius + @baseline(font) * @side.sign + font.cap_height()
  corner_height = (top.hypot(font.width_of(text) / 2.0) - radius) * @side.sign
  Grade.tallest.height <= corner_height <= breadth
}

// The length of the scale where its labels are. On a ring, that's at their inner side.
pub fn Track.lane_length(self) -> F64 {
  match @spine {
    :line(_, length) => F64(length)
    :ring(_, radius) => tau * (radius + @baseline(:numeral) * @side.sign)
  }
}

// Where a distance from the starting mark falls along the labels. Past either end, a ring goes
// around again, and a straight scale has nothing.
pub fn Track.on_lane(self, distance: F64) -> F64? {
  length = @lane_length()
  if @spine is :ring(_, _) { return distance.floor_mod(length) }
  if 0.0 <= distance <= length { distance } else { none }
}

// The ticks of a ring draw together toward its center, so the gap is kept at their inner ends.
// Returns none if the ring is narrower than the gap.
pub fn Track.gap(self, min_gap: MinGap) -> Gap? {
  match @spine {
    :line(_, length) => sizes.gap_on_line(min_gap, length)
    :ring(_, radius) => {
      inner_end = if @side is :above { @foot() } else { -Grade.tallest.height }
      sizes.gap_on_circle(min_gap, radius + inner_end)
    }
  }
}

pub fn Track.spine_shape(self) -> Shape {
  match @spine {
    :line(_, _) => :line(:spine, @point(0.0, 0.0), @point(1.0, 0.0))
    :ring(center, radius) => :circle(:spine, center, radius)
  }
}
