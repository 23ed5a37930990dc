// The parts of a circular rule: a base, and a smaller dial that turns on it around a paper
// fastener.
import ./drawings { Part, Point, Shape }
import ./engraving { Style }
import ./enlargements { Enlargement }
import ./guides { Guide }
import ./refusals { Refusal }
import ./scales { Scale }
import ./sizes { Extent }
import ./tracks { Track, breadth }

// The card outside the base's outermost scale.
const rim = 1.0

// The radius that's kept clear for the fastener's head.
const hub = 5.8

const hole_radius = 1.5

const steps = """
  Cut along the gray lines, with most care around the dial. Pierce each part exactly at its cross.
  Lay the dial on the base and the cursor on the dial, and join them with a paper fastener.
  """

const over_ten =
  "If you reach or pass 1 on D on the way, going clockwise, multiply the reading by 10."

// Each list of scales goes from the outside in, so the base's last scale faces the dial's first.
pub data Rule {
  diameter: Extent,
  style: Style,
  base: List<Scale>,
  dial: List<Scale>,
  enlargement: Enlargement = 1,
}

// The parts that are cut out, in the order that they're printed.
type Card = base | dial | cursor

pub fn Rule.cards(self) -> List<Part> {
  if not @has_room_for_rings() { fail Refusal.too_many_rings(@least_diameter()) }
  @draw_cards(card => @engraved(card))
}

// The cards without their scales. These can be measured at any diameter.
pub fn Rule.blanks(self) -> List<Part> { @draw_cards(card => @blank(card)) }

fn Rule.draw_cards<E>(self, draw: fn(Card) -> Part fails E) -> List<Part> {
  Card.all.map(card => enlargements.of_part(draw(card), @enlargement))
}

fn Rule.blank(self, card: Card) -> Part {
  match card {
    :base => @disc(card, @base_radius())
    :dial => @disc(card, @dial_radius())
    :cursor => @cursor_part()
  }
}

fn Rule.engraved(self, card: Card) -> Part {
  var part = @blank(card)
  match card {
    :base => @engrave_base(edit part)
    :dial => @engrave_dial(edit part)
    :cursor => {}
  }

  part
}

pub fn Rule.has_room_for_rings(self) -> Bool { F64(@diameter) >= @least_diameter() }

fn Rule.least_diameter(self) -> F64 {
  (2.0 * (rim + F64(@base.size + @dial.size) * breadth + hub)).round_to(3)
}

pub fn Rule.guide(self) -> Guide {
  guides.assembly(steps, over_ten, @base, @dial, F64(@diameter))
}

fn Rule.base_radius(self) -> F64 { F64(@diameter) / 2.0 }

fn Rule.dial_radius(self) -> F64 { @base_radius() - rim - F64(@base.size) * breadth }

fn Rule.engrave_base(self, edit part: Part) {
  // The dial's edge should lie on this circle all the way around.
  part.shapes.push(:circle(:spine, center_of(part), @dial_radius()))
  for row, scale in @base.reversed() {
    radius = @dial_radius() + F64(row) * breadth
    track = Track { spine: :ring(center_of(part), radius), side: :above, is_on_edge: row == 0 }
    engraving.engrave(edit part, scale, track, @style)
  }
}

fn Rule.engrave_dial(self, edit part: Part) {
  for row, scale in @dial {
    radius = @dial_radius() - F64(row) * breadth
    track = Track { spine: :ring(center_of(part), radius), side: :below, is_on_edge: row == 0 }
    engraving.engrave(edit part, scale, track, @style)
  }
}

// An arm whose left edge points straight away from the pivot, and so crosses each ring at one
// place.
fn Rule.cursor_part(self) -> Part {
  (around_pivot, arm_width, handle) = (6.0, 9.0, 6.0)
  center = Point { x: around_pivot, y: @base_radius() + handle }
  (width, height) = (center.x + arm_width, center.y + around_pivot)
  shoulder = center.y - around_pivot
  corners = [
    (center.x, 0.0),
    (width, 0.0),
    (width, height),
    (0.0, height),
    (0.0, shoulder),
    (center.x, shoulder),
  ].map(((x, y)) => Point { x, y })

  var shapes = @pivot(center)
  for i, corner in corners {
    shapes.push(:line(:cut, corner, corners[(i + 1) % corners.size]))
  }

  shapes.push(
    guides.caption(
      "read along this edge",
      Point { x: center.x + 2.0, y: shoulder / 2.0 },
      reads_down: true,
    )
  )
  Part { name: Card.cursor.name, width, height, shapes }
}

fn Rule.disc(self, card: Card, radius: F64) -> Part {
  center = Point { x: radius, y: radius }
  shapes = [[Shape.circle(:cut, center, radius)], @pivot(center)].join([])
  Part { name: card.name, width: 2.0 * radius, height: 2.0 * radius, shapes }
}

fn center_of(part: Part) -> Point { Point { x: part.width / 2.0, y: part.height / 2.0 } }

// The hole for the fastener, with a cross to aim the point at. A larger rule takes the same
// fastener, so the hole is drawn smaller by as much as it will be enlarged.
fn Rule.pivot(self, center: Point) -> List<Shape> {
  Point { x, y } = center
  [
    :circle(:cut, center, hole_radius / F64(@enlargement)),
    :line(:spine, Point { x: x - 3.0, y }, Point { x: x + 3.0, y }),
    :line(:spine, Point { x, y: y - 3.0 }, Point { x, y: y + 3.0 }),
  ]
}
