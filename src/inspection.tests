// Helpers that find things in a drawing, for tests.
import math { tau }
import ./drawings { Part, Pen, Point, Shape, Words }
import ./scales { Scale }
import ./tracks { Track }

pub fn shapes_of(part: Part, scale: Scale) -> List<Shape> {
  for shape in part.shapes {
    if shape is :group(name, shapes) and name == "scale {scale.title()}" { return shapes }
  }

  panic("the part has that scale")
}

// The two ends of each line that's drawn with the pen.
pub fn lines_of(shapes: [Shape], wanted: Pen) -> List<(Point, Point)> {
  shapes.filter_map(shape => {
    if shape is :line(pen, start, end) and pen == wanted { (start, end) } else { none }
  })
}

// The foot and the tip of each tick, be it solid or dashed. The starting mark is first.
pub fn ticks_in(shapes: [Shape]) -> List<(Point, Point)> {
  shapes.filter_map(shape => {
    if shape is :line(:tick | :dashed_tick, foot, tip) { (foot, tip) } else { none }
  })
}

pub fn ticks_of(part: Part, scale: Scale) -> List<(Point, Point)> {
  ticks_in(shapes_of(part, scale))
}

pub fn is_close(a: F64, b: F64) -> Bool { (a - b).abs() < 0.000001 }

pub fn distance(a: Point, b: Point) -> F64 { (a.x - b.x).hypot(a.y - b.y) }

pub fn words_of(shapes: [Shape]) -> List<Words> {
  shapes.filter_map(shape => if shape is :words(words) { words } else { none })
}

// How far along a track a point is, as a part of its length. The top of a ring is at 0, and not 1.
pub fn along(track: Track, point: Point) -> F64 {
  match track.spine {
    :line(start, length) => (point.x - start.x) / F64(length)
    :ring(center, _) => {
      turn = ((point.x - center.x).atan2(center.y - point.y) / tau).floor_mod(1.0)
      if turn > 1.0 - 1e-12 { 0.0 } else { turn }
    }
  }
}

// How far a point is from a track's spine, on the side of the ticks.
pub fn height(track: Track, point: Point) -> F64 {
  above = match track.spine {
    :line(start, _) => start.y - point.y
    :ring(center, radius) => (point.x - center.x).hypot(point.y - center.y) - radius
  }

  if track.side is :above { above } else { -above }
}

// Says whether a point is that part of the way along a track. A ring's two ends are one place.
pub fn is_at(track: Track, point: Point, fraction: F64) -> Bool {
  miss = (along(track, point) - fraction).abs()
  miss < 2e-9 or (track.spine is :ring(_, _) and miss > 1.0 - 2e-9)
}

// How far apart two places are along the labels, in millimeters. On a ring, it's the shorter way.
pub fn between(track: Track, a: F64, b: F64) -> F64 { ahead(track, a, b).abs() }

// The same, but it's negative if the first place comes before the second.
pub fn ahead(track: Track, a: F64, b: F64) -> F64 {
  turns = if track.spine is :ring(_, _) { (a - b).round() } else { 0.0 }
  (a - b - turns) * track.lane_length()
}

// The corners of the box that text takes, as wide as it's estimated and as tall as its capitals.
pub fn corners(words: Words) -> List<Point> {
  (width, top) = (words.font.width_of(words.text), -words.font.cap_height())
  left = if words.is_centered { -width / 2.0 } else { 0.0 }
  (sine, cosine) = ((tau * words.turn).sin(), (tau * words.turn).cos())
  [(left, 0.0), (left + width, 0.0), (left + width, top), (left, top)].map(((x, y)) => {
    Point { x: words.at.x + x * cosine - y * sine, y: words.at.y + x * sine + y * cosine }
  })
}

// Two boxes are apart if a side of one has all of the other beyond it. Touching isn't apart.
pub fn are_apart(a: Words, b: Words) -> Bool {
  is_beyond_a_side(corners(a), corners(b)) or is_beyond_a_side(corners(b), corners(a))
}

fn is_beyond_a_side(box: [Point], others: [Point]) -> Bool {
  for i, start in box {
    end = box[(i + 1) % box.size]
    (dx, dy) = (end.x - start.x, end.y - start.y)
    if others.all(point => dx * (point.y - start.y) - dy * (point.x - start.x) > 1e-9) {
      return true
    }
  }

  false
}

// The ends of the lines, the extremes of the circles, and the corners of the text and of frames.
pub fn points_of(shapes: [Shape]) -> List<Point> {
  shapes.flat_map(shape => match shape {
    :line(_, start, end) => [start, end]
    :circle(_, center, radius) => [
      (radius, 0.0),
      (-radius, 0.0),
      (0.0, radius),
      (0.0, -radius),
    ].map(((x, y)) => Point { x: center.x + x, y: center.y + y })
    :words(words) => corners(words)
    :group(_, inner) => points_of(inner)
    :enlarged(factor, inner) =>
      points_of(inner).map(point => Point { x: factor * point.x, y: factor * point.y })
    :cropped(frame, origin, _) => [
      Point { x: frame.left - origin.x, y: frame.top - origin.y },
      Point { x: frame.right - origin.x, y: frame.bottom - origin.y },
    ]
  })
}

// The least and the greatest of a measure, over everything that a scale draws.
pub data Band { name: Text, low: F64, high: F64 }

// A band for each scale of the part, from the lowest to the highest.
pub fn bands_of(part: Part, measure: fn(Point) -> F64) -> List<Band> {
  var bands = List<Band>()
  for shape in part.shapes {
    :group(name, shapes) = shape else continue
    measures = points_of(shapes).map(point => measure(point)).sorted_by(size => size)
    (low, high) = (measures[0], measures[measures.size - 1])
    bands.push(Band { name: name.trim_prefix("scale "), low, high })
  }

  bands.sorted_by(band => band.low)
}

// The bands are those of the scales, in that order, and none runs into the next.
pub fn expect_rows(bands: [Band], scales: [Scale]) {
  expect bands.map(band => band.name) == scales.map(scale => scale.title())
  for i in 1..bands.size { expect bands[i - 1].high < bands[i].low }
}

// Nothing is so far outside its part that it could reach a neighbor on the sheet. Cutting guides
// and the ticks at an edge run on a little.
pub fn expect_within_bounds(part: Part) {
  for point in points_of(part.shapes) {
    expect -2.0 <= point.x <= part.width + 2.0 and -2.0 <= point.y <= part.height + 2.0
  }
}
