// The parts of a straight rule. Its body is a sleeve: a back, with two flaps that fold forward and
// carry the fixed scales. The slide runs inside it, and shows in the window between the flaps.
import ./drawings { Part, Point }
import ./engraving { Style }
import ./scales { Scale }
import ./sizes { Extent }
import ./tracks { Side, Track, breadth }

// The card beyond each end of the scales.
const margin = 15.0

// How much narrower the slide is than the sleeve, on each side.
const clearance = 0.5

// Each list of scales goes from top to bottom.
pub data Rule {
  length: Extent,
  style: Style,
  top: List<Scale>,
  slide: List<Scale>,
  bottom: List<Scale>,
}

pub fn Rule.parts(self) -> List<Part> { [@body_part(), @slide_part()] }

fn Rule.width(self) -> F64 { F64(@length) + 2.0 * margin }

// A flap without scales is still there, to hold the slide.
fn flap_height(carried: [Scale]) -> F64 { F64(max(carried.size, 1)) * breadth + 1.0 }

fn Rule.window_height(self) -> F64 { F64(@slide.size) * breadth }

fn Rule.folded_height(self) -> F64 { flap_height(@top) + @window_height() + flap_height(@bottom) }

// Folding turns each flap right over the back, so on the sheet the bottom flap is at the top.
fn Rule.body_part(self) -> Part {
  upper_fold = flap_height(@bottom)
  lower_fold = upper_fold + @folded_height()
  height = lower_fold + flap_height(@top)

  var part = card("body", @width(), height)
  for y in [upper_fold, lower_fold] {
    part.shapes.push(:line(:fold, Point { x: 0.0, y }, Point { x: @width(), y }))
  }

  for row, scale in @bottom {
    engraving.engrave(edit part, scale, @track(F64(row) * breadth, :below, row == 0), @style)
  }

  for row, scale in @top.reversed() {
    track = @track(height - F64(row) * breadth, :above, row == 0)
    engraving.engrave(edit part, scale, track, @style)
  }

  part
}

fn Rule.slide_part(self) -> Part {
  window_top = flap_height(@top) - clearance

  // The first scale faces the top flap, unless it's the only one and the bottom flap needs it.
  faces_top = @slide.size > 1 or @bottom.is_empty()
  var part = card("slide", @width(), @folded_height() - 2.0 * clearance)
  for row, scale in @slide {
    track = if row == 0 and faces_top {
      @track(window_top, :below, true)
    } else {
      @track(window_top + F64(row + 1) * breadth, :above, row == @slide.size - 1)
    }

    engraving.engrave(edit part, scale, track, @style)
  }

  part
}

// Every scale starts at the same margin, which is what lines up their starting marks.
fn Rule.track(self, y: F64, side: Side, is_on_edge: Bool) -> Track {
  Track { spine: :line(Point { x: margin, y }, @length), side, is_on_edge }
}

fn card(name: Str, width: F64, height: F64) -> Part {
  Part { name, width, height, shapes: drawings.outline(width, height) }
}
