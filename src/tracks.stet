// A track is the strip of card that one scale is drawn on.
import ./drawings { Point, Shape }
import ./scales { Offset, full_length }
import ./sizes { Extent, MinGap }
import ./stretches { Gap }

// The room that a scale takes, from the foot of its ticks to beyond its numerals.
pub const breadth = 7.2

// The distance from the spine to the near side of the labels.
pub const label_height = 3.8

// The line that the ticks stand on.
pub type Spine = line(start: Point, length: Extent)

// The way that the ticks point, as someone who reads the numerals sees it.
pub table Side | sign: F64 {
  above        | 1.0
  below        | -1.0
}

// `is_on_edge` says that the spine is where the fixed and the sliding part meet.
pub data Track { spine: Spine, side: Side, is_on_edge: Bool }

// The height at which ticks begin. At an edge they start a little beyond it, so that a cut that
// strays, or a slide that has some play, leaves no blank strip between the two scales.
pub fn Track.foot(self) -> F64 {
  if @is_on_edge { -0.8 } else { 0.0 }
}

pub fn fraction(place: Offset) -> F64 { F64(place) / F64(full_length) }

// The point that's a part of the way along, and `height` from the spine on the side of the ticks.
pub fn Track.point(self, along: F64, height: F64) -> Point {
  match @spine {
    :line(start, length) => Point {
      x: start.x + along * F64(length),
      y: start.y - height * @side.sign,
    }
  }
}

// The length of the scale where its labels are.
pub fn Track.lane_length(self) -> F64 {
  match @spine {
    :line(_, length) => F64(length)
  }
}

pub fn Track.gap(self, min_gap: MinGap) -> Gap {
  match @spine {
    :line(_, length) => sizes.gap_on_line(min_gap, length)
  }
}

pub fn Track.spine_shape(self) -> Shape {
  match @spine {
    :line(_, _) => :line(:spine, @point(0.0, 0.0), @point(1.0, 0.0))
  }
}
