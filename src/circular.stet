// The parts of a circular rule: a base, and a smaller dial that turns on it around a paper
// fastener.
import ./drawings { Part, Point, Shape }
import ./engraving { Style }
import ./refusals { Refusal }
import ./scales { Scale }
import ./sizes { Extent }
import ./tracks { Track, breadth }

// The card outside the base's outermost scale.
const rim = 1.0

// The radius that's kept clear for the fastener's head.
const hub = 8.0

// Each list of scales goes from the outside in, so the base's last scale faces the dial's first.
pub data Rule { diameter: Extent, style: Style, base: List<Scale>, dial: List<Scale> }

pub fn Rule.parts(self) -> List<Part> {
  least_diameter = (2.0 * (rim + F64(@base.size + @dial.size) * breadth + hub)).round_to(3)
  if F64(@diameter) < least_diameter { fail Refusal.too_many_rings(least_diameter) }

  [@base_part(), @dial_part()]
}

fn Rule.base_radius(self) -> F64 { F64(@diameter) / 2.0 }

fn Rule.dial_radius(self) -> F64 { @base_radius() - rim - F64(@base.size) * breadth }

fn Rule.base_part(self) -> Part {
  var part = disc("base", @base_radius())

  // The dial's edge should lie on this circle all the way around.
  part.shapes.push(:circle(:spine, center_of(part), @dial_radius()))
  for row, scale in @base.reversed() {
    radius = @dial_radius() + F64(row) * breadth
    track = Track { spine: :ring(center_of(part), radius), side: :above, is_on_edge: row == 0 }
    engraving.engrave(edit part, scale, track, @style)
  }

  part
}

fn Rule.dial_part(self) -> Part {
  var part = disc("dial", @dial_radius())
  for row, scale in @dial {
    radius = @dial_radius() - F64(row) * breadth
    track = Track { spine: :ring(center_of(part), radius), side: :below, is_on_edge: row == 0 }
    engraving.engrave(edit part, scale, track, @style)
  }

  part
}

fn disc(name: Str, radius: F64) -> Part {
  center = Point { x: radius, y: radius }
  shapes = [[Shape.circle(:cut, center, radius)], pivot(center)].join([])
  Part { name, width: 2.0 * radius, height: 2.0 * radius, shapes }
}

fn center_of(part: Part) -> Point { Point { x: part.width / 2.0, y: part.height / 2.0 } }

// The hole for the fastener, with a cross to aim the point at.
fn pivot(center: Point) -> List<Shape> {
  Point { x, y } = center
  [
    :circle(:cut, center, 1.5),
    :line(:spine, Point { x: x - 3.0, y }, Point { x: x + 3.0, y }),
    :line(:spine, Point { x, y: y - 3.0 }, Point { x, y: y + 3.0 }),
  ]
}
