// The parts of a straight rule. Its body is a sleeve: a back, with two flaps that fold forward and
// carry the fixed scales. The slide runs inside it, and shows in the window between the flaps.
import ./drawings { Part, Point }
import ./engraving { Style }
import ./enlargements { Enlargement }
import ./guides { Guide }
import ./scales { Scale }
import ./sizes { Extent }
import ./tracks { Side, Track, breadth }

// The card beyond each end of the scales.
const margin = 15.0

// How much narrower the slide is than the sleeve, on each side.
const clearance = 0.5

const strap_width = 5.0
const cursor_width = 10.0

// The end of the cursor that's glued under its other end.
const cursor_tab = 12.0

const steps = """
  Cut along the solid gray lines, with most care where ticks cross them. Fold the body's flaps away
  from you along the dashes, and turn it over: the flaps are the front. Lay the slide under them,
  with its scales in the window. Glue a strap across each end, to both flaps but not to the slide.
  Wrap the cursor around the rule, glue its end onto its tab, and read along either of its edges.
  """

const over_ten =
  "If that is past the end of D, start with 10 on C instead of 1, and multiply the reading by 10."

// Each list of scales goes from top to bottom.
pub data Rule {
  length: Extent,
  style: Style,
  top: List<Scale>,
  slide: List<Scale>,
  bottom: List<Scale>,
  enlargement: Enlargement = 1,
}

// The parts that are cut out, in the order that they're printed.
type Card = body | slide | cursor | straps

pub fn Rule.cards(self) -> List<Part> { @draw_cards(card => @engraved(card)) }

// The cards without their scales. These can be measured at any length.
pub fn Rule.blanks(self) -> List<Part> { @draw_cards(card => @blank(card)) }

fn Rule.draw_cards<E>(self, draw: fn(Card) -> Part fails E) -> List<Part> {
  Card.all.map(card => enlargements.of_part(draw(card), @enlargement))
}

fn Rule.blank(self, card: Card) -> Part {
  match card {
    :body => rectangle(card, @width(), flap_height(@bottom) + @folded_height() + flap_height(@top))
    :slide => rectangle(card, @width(), @folded_height() - 2.0 * clearance)
    :cursor => @cursor_part()
    :straps => @straps_part()
  }
}

fn Rule.engraved(self, card: Card) -> Part {
  var part = @blank(card)
  match card {
    :body => @engrave_body(edit part)
    :slide => @engrave_slide(edit part)
    :cursor | :straps => {}
  }

  part
}

pub fn Rule.guide(self) -> Guide {
  guides.assembly(steps, over_ten, @top + @bottom, @slide, @width())
}

fn Rule.width(self) -> F64 { F64(@length) + 2.0 * margin }

// A flap without scales is still there, to hold the slide.
fn flap_height(carried: [Scale]) -> F64 { F64(max(carried.size, 1)) * breadth + 1.0 }

fn Rule.window_height(self) -> F64 { F64(@slide.size) * breadth }

fn Rule.folded_height(self) -> F64 { flap_height(@top) + @window_height() + flap_height(@bottom) }

// Folding turns each flap right over the back, so on the sheet the bottom flap is at the top.
fn Rule.engrave_body(self, edit part: Part) {
  upper_fold = flap_height(@bottom)
  lower_fold = upper_fold + @folded_height()

  height = part.height
  for y in [upper_fold, lower_fold] {
    part.shapes.push(:line(:fold, Point { x: 0.0, y }, Point { x: @width(), y }))
  }

  for (start, end) in [(0.0, upper_fold), (lower_fold, height)] {
    for x in [strap_width / 2.0, @width() - strap_width / 2.0] {
      part.shapes.push(
        guides.caption("glue", Point { x, y: (start + end) / 2.0 }, reads_down: true)
      )
    }
  }

  back_corner = Point { x: margin, y: upper_fold + 1.0 }
  part.shapes.extend(guides.legend(@top + @slide + @bottom, back_corner, F64(@length)))

  for row, scale in @bottom {
    engraving.engrave(edit part, scale, @track(F64(row) * breadth, :below, row == 0), @style)
  }

  for row, scale in @top.reversed() {
    track = @track(height - F64(row) * breadth, :above, row == 0)
    engraving.engrave(edit part, scale, track, @style)
  }
}

fn Rule.engrave_slide(self, edit part: Part) {
  window_top = flap_height(@top) - clearance

  // The first scale faces the top flap, unless it's the only one and the bottom flap needs it.
  faces_top = @slide.size > 1 or @bottom.is_empty()
  for row, scale in @slide {
    track = if row == 0 and faces_top {
      @track(window_top, :below, true)
    } else {
      @track(window_top + F64(row + 1) * breadth, :above, row == @slide.size - 1)
    }

    engraving.engrave(edit part, scale, track, @style)
  }
}

// A band that goes around the rule, with enough slack to slide.
fn Rule.cursor_part(self) -> Part {
  side = @folded_height() + 2.0 * clearance
  var part = rectangle(:cursor, cursor_tab + 2.0 * side, cursor_width)
  for x in [cursor_tab, cursor_tab + side] {
    part.shapes.push(:line(:fold, Point { x, y: 0.0 }, Point { x, y: cursor_width }))
  }

  y = cursor_width / 2.0
  part.shapes.push(guides.caption("tab", Point { x: cursor_tab / 2.0, y }))
  part.shapes.push(guides.caption("cursor", Point { x: cursor_tab + side / 2.0, y }))
  part
}

// Two strips, end to end, that hold the flaps down.
fn Rule.straps_part(self) -> Part {
  strap = @folded_height()
  var part = rectangle(:straps, 2.0 * strap, strap_width)
  part.shapes.push(:line(:cut, Point { x: strap, y: 0.0 }, Point { x: strap, y: strap_width }))
  for x in [0.5 * strap, 1.5 * strap] {
    part.shapes.push(guides.caption("strap", Point { x, y: strap_width / 2.0 }))
  }

  part
}

// Every scale starts at the same margin, which is what lines up their starting marks.
fn Rule.track(self, y: F64, side: Side, is_on_edge: Bool) -> Track {
  Track { spine: :line(Point { x: margin, y }, @length), side, is_on_edge }
}

fn rectangle(card: Card, width: F64, height: F64) -> Part {
  Part { name: card.name, width, height, shapes: drawings.outline(width, height) }
}
